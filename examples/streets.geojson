{"type": "FeatureCollection", "features": [
{"type": "Feature", "properties": {"name": "High Street"}, "geometry": {"type": "LineString", "coordinates": [[-2.580866, 51.45], [-2.573362, 51.45]]}},
{"type": "Feature", "properties": {"name": "Back Lane"}, "geometry": {"type": "LineString", "coordinates": [[-2.580866, 51.450989], [-2.573362, 51.450989]]}},
{"type": "Feature", "properties": {"name": "Kiln Road"}, "geometry": {"type": "LineString", "coordinates": [[-2.58, 51.449191], [-2.58, 51.451619]]}},
{"type": "Feature", "properties": {"name": "Well Road"}, "geometry": {"type": "LineString", "coordinates": [[-2.574228, 51.449191], [-2.574228, 51.451619]]}}
]}

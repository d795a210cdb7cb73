// A strip chart of the methane against its background, with a column for each second.
import extra/tui { Frame, Style }
import ./background { peak_level }
import ./palette { muted }
import ./report { ppm }
import ./survey { Bar }

const blocks = [" ", "▁", "▂", "▃", "▄", "▅", "▆", "▇", "█"]
const axis_width = 8

// The chart spans at least this many ppb, so that noise doesn't look like peaks.
const min_span = 600

const background_style = Style { color: :green }
const peak_style = Style { color: :yellow }

pub fn draw(edit frame: Frame, bars: Deque<Bar>) {
  count = min(bars.size, frame.columns - axis_width)
  if count <= 0 { return }

  shown = List.filled_by(count, index => bars[bars.size - count + index])
  levels = shown.map(bar => Int(bar.methane))
  low = (levels.min() else panic("there's a bar")) - min_span / 6
  high = max(levels.max() else panic("there's a bar"), low + min_span)

  for index, bar in shown {
    eighths = ((bar.methane - low) * frame.rows * 8).ceil_div(high - low)
    is_peak = bar.background is some(level) and bar.methane >= peak_level(level)
    for height in 0..frame.rows {
      frame.put(
        frame.columns - count + index,
        frame.rows - 1 - height,
        blocks[(eighths - 8 * height).clamp(0, 8)],
        if is_peak { peak_style } else { background_style },
      )
    }
  }

  frame.put(0, frame.rows - 1, ppm(low).pad_start(axis_width - 1), muted)
  frame.put(0, 0, ppm(high).pad_start(axis_width - 1), muted)
}

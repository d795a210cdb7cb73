time,latitude,longitude,wind_from,wind_speed,methane
2027-01-08T09:30:00Z,51.450000,-2.580000,340,3.4,2.025
2027-01-08T09:30:01Z,51.450000,-2.579856,345,2.9,2.029
2027-01-08T09:30:02Z,51.450000,-2.579711,350,3.0,2.030
2027-01-08T09:30:03Z,51.450000,-2.579567,345,3.3,2.030
2027-01-08T09:30:04Z,51.450000,-2.579423,345,2.7,2.028
2027-01-08T09:30:05Z,51.450000,-2.579278,340,2.6,2.023
2027-01-08T09:30:06Z,51.450000,-2.579134,334,2.9,2.030
2027-01-08T09:30:07Z,51.450000,-2.578990,341,3.0,2.024
2027-01-08T09:30:08Z,51.450000,-2.578846,343,3.1,2.035
2027-01-08T09:30:09Z,51.450000,-2.578701,339,2.9,2.021
2027-01-08T09:30:10Z,51.450000,-2.578557,341,2.3,2.024
2027-01-08T09:30:11Z,51.450000,-2.578413,350,2.3,2.036
2027-01-08T09:30:12Z,51.450000,-2.578268,346,2.9,2.034
2027-01-08T09:30:13Z,51.450000,-2.578124,348,3.3,2.031
2027-01-08T09:30:14Z,51.450000,-2.577980,343,2.8,2.027
2027-01-08T09:30:15Z,51.450000,-2.577835,346,2.8,2.038
2027-01-08T09:30:16Z,51.450000,-2.577691,337,2.7,2.528
2027-01-08T09:30:17Z,51.450000,-2.577547,336,3.6,2.921
2027-01-08T09:30:18Z,51.450000,-2.577402,346,2.8,2.041
2027-01-08T09:30:19Z,51.450000,-2.577258,338,3.3,2.030
2027-01-08T09:30:20Z,51.450000,-2.577114,347,2.8,2.037
2027-01-08T09:30:21Z,51.450000,-2.576970,343,3.0,2.035
2027-01-08T09:30:22Z,51.450000,-2.576825,358,2.3,2.041
2027-01-08T09:30:23Z,51.450000,-2.576681,354,2.9,2.036
2027-01-08T09:30:24Z,51.450000,-2.576537,347,3.5,2.035
2027-01-08T09:30:25Z,51.450000,-2.576392,349,2.9,2.033
2027-01-08T09:30:26Z,51.450000,-2.576248,350,2.7,2.045
2027-01-08T09:30:27Z,51.450000,-2.576104,341,1.9,2.034
2027-01-08T09:30:28Z,51.450000,-2.575959,350,3.1,2.039
2027-01-08T09:30:29Z,51.450000,-2.575815,351,3.1,2.387
2027-01-08T09:30:30Z,51.450000,-2.575671,350,2.9,3.864
2027-01-08T09:30:31Z,51.450000,-2.575526,355,2.7,3.354
2027-01-08T09:30:32Z,51.450000,-2.575382,357,2.8,2.227
2027-01-08T09:30:33Z,51.450000,-2.575238,355,2.8,2.039
2027-01-08T09:30:34Z,51.450000,-2.575094,347,2.8,2.042
2027-01-08T09:30:35Z,51.450000,-2.574949,352,2.6,2.040
2027-01-08T09:30:36Z,51.450000,-2.574805,355,3.3,2.043
2027-01-08T09:30:37Z,51.450000,-2.574661,354,3.0,2.037
2027-01-08T09:30:38Z,51.450000,-2.574516,350,3.2,2.044
2027-01-08T09:30:39Z,51.450000,-2.574372,356,2.9,2.036
2027-01-08T09:30:40Z,51.450000,-2.574228,352,2.8,2.035
2027-01-08T09:30:41Z,51.450000,-2.574372,352,2.9,2.030
2027-01-08T09:30:42Z,51.450000,-2.574516,359,3.0,2.032
2027-01-08T09:30:43Z,51.450000,-2.574661,346,3.0,2.044
2027-01-08T09:30:44Z,51.450000,-2.574805,354,2.9,2.035
2027-01-08T09:30:45Z,51.450000,-2.574949,1,2.7,2.043
2027-01-08T09:30:46Z,51.450000,-2.575094,357,3.3,2.039
2027-01-08T09:30:47Z,51.450000,-2.575238,358,2.6,2.035
2027-01-08T09:30:48Z,51.450000,-2.575382,358,3.2,2.040
2027-01-08T09:30:49Z,51.450000,-2.575526,356,3.1,2.044
2027-01-08T09:30:50Z,51.450000,-2.575671,359,2.9,2.037
2027-01-08T09:30:51Z,51.450000,-2.575815,4,3.2,2.035
2027-01-08T09:30:52Z,51.450000,-2.575959,3,2.9,2.036
2027-01-08T09:30:53Z,51.450000,-2.576104,7,3.2,2.037
2027-01-08T09:30:54Z,51.450000,-2.576248,2,3.2,2.085
2027-01-08T09:30:55Z,51.450000,-2.576392,1,3.2,2.793
2027-01-08T09:30:56Z,51.450000,-2.576537,4,3.2,4.049
2027-01-08T09:30:57Z,51.450000,-2.576681,356,3.1,2.933
2027-01-08T09:30:58Z,51.450000,-2.576825,6,3.2,2.117
2027-01-08T09:30:59Z,51.450000,-2.576970,360,2.8,2.047
2027-01-08T09:31:00Z,51.450000,-2.577114,360,3.1,2.044
2027-01-08T09:31:01Z,51.450000,-2.577258,3,3.7,2.042
2027-01-08T09:31:02Z,51.450000,-2.577402,16,2.4,2.031
2027-01-08T09:31:03Z,51.450000,-2.577547,10,3.2,2.040
2027-01-08T09:31:04Z,51.450000,-2.577691,5,2.4,2.039
2027-01-08T09:31:05Z,51.450000,-2.577835,1,2.9,2.047
2027-01-08T09:31:06Z,51.450000,-2.577980,7,3.1,2.039
2027-01-08T09:31:07Z,51.450000,-2.578124,5,3.0,2.041
2027-01-08T09:31:08Z,51.450000,-2.578268,14,2.7,2.052
2027-01-08T09:31:09Z,51.450000,-2.578413,3,3.3,2.039
2027-01-08T09:31:10Z,51.450000,-2.578557,16,3.0,2.045
2027-01-08T09:31:11Z,51.450000,-2.578701,12,2.8,2.038
2027-01-08T09:31:12Z,51.450000,-2.578846,359,3.4,2.040
2027-01-08T09:31:13Z,51.450000,-2.578990,6,3.0,2.054
2027-01-08T09:31:14Z,51.450000,-2.579134,1,3.1,2.042
2027-01-08T09:31:15Z,51.450000,-2.579278,13,2.5,2.042
2027-01-08T09:31:16Z,51.450000,-2.579423,15,3.5,2.053
2027-01-08T09:31:17Z,51.450000,-2.579567,7,3.0,2.044
2027-01-08T09:31:18Z,51.450000,-2.579711,4,2.6,2.049
2027-01-08T09:31:19Z,51.450000,-2.579856,13,3.0,2.051
2027-01-08T09:31:20Z,51.450000,-2.580000,7,3.2,2.045
2027-01-08T09:31:21Z,51.450000,-2.579856,12,3.1,2.046
2027-01-08T09:31:22Z,51.450000,-2.579711,14,3.1,2.055
2027-01-08T09:31:23Z,51.450000,-2.579567,12,3.3,2.049
2027-01-08T09:31:24Z,51.450000,-2.579423,12,3.2,2.042
2027-01-08T09:31:25Z,51.450000,-2.579278,20,2.8,2.044
2027-01-08T09:31:26Z,51.450000,-2.579134,16,3.2,2.051
2027-01-08T09:31:27Z,51.450000,-2.578990,19,2.9,2.042
2027-01-08T09:31:28Z,51.450000,-2.578846,18,3.1,2.042
2027-01-08T09:31:29Z,51.450000,-2.578701,20,3.1,2.042
2027-01-08T09:31:30Z,51.450000,-2.578557,18,2.6,2.043
2027-01-08T09:31:31Z,51.450000,-2.578413,18,2.5,2.048
2027-01-08T09:31:32Z,51.450000,-2.578268,10,3.2,2.044
2027-01-08T09:31:33Z,51.450000,-2.578124,18,2.5,2.046
2027-01-08T09:31:34Z,51.450000,-2.577980,22,3.1,2.039
2027-01-08T09:31:35Z,51.450000,-2.577835,23,3.3,2.047
2027-01-08T09:31:36Z,51.450000,-2.577691,25,2.7,2.048
2027-01-08T09:31:37Z,51.450000,-2.577547,24,3.4,2.055
2027-01-08T09:31:38Z,51.450000,-2.577402,14,2.5,2.051
2027-01-08T09:31:39Z,51.450000,-2.577258,12,3.0,2.043
2027-01-08T09:31:40Z,51.450000,-2.577114,25,3.2,2.052
2027-01-08T09:31:41Z,51.450000,-2.576970,20,3.0,2.048
2027-01-08T09:31:42Z,51.450000,-2.576825,23,3.1,2.052
2027-01-08T09:31:43Z,51.450000,-2.576681,19,3.6,2.051
2027-01-08T09:31:44Z,51.450000,-2.576537,29,3.4,2.046
2027-01-08T09:31:45Z,51.450000,-2.576392,14,3.4,2.050
2027-01-08T09:31:46Z,51.450000,-2.576248,23,2.9,2.066
2027-01-08T09:31:47Z,51.450000,-2.576104,17,3.0,2.181
2027-01-08T09:31:48Z,51.450000,-2.575959,23,2.3,2.782
2027-01-08T09:31:49Z,51.450000,-2.575815,25,2.5,3.831
2027-01-08T09:31:50Z,51.450000,-2.575671,24,3.2,3.116
2027-01-08T09:31:51Z,51.450000,-2.575526,31,3.0,2.094
2027-01-08T09:31:52Z,51.450000,-2.575382,21,3.2,2.049
2027-01-08T09:31:53Z,51.450000,-2.575238,29,3.3,2.055
2027-01-08T09:31:54Z,51.450000,-2.575094,31,2.9,2.052
2027-01-08T09:31:55Z,51.450000,-2.574949,23,2.8,2.045
2027-01-08T09:31:56Z,51.450000,-2.574805,24,2.7,2.045
2027-01-08T09:31:57Z,51.450000,-2.574661,28,3.1,2.051
2027-01-08T09:31:58Z,51.450000,-2.574516,34,3.3,2.058
2027-01-08T09:31:59Z,51.450000,-2.574372,25,2.6,2.056
2027-01-08T09:32:00Z,51.450000,-2.574228,30,3.2,2.055
2027-01-08T09:32:01Z,51.450090,-2.574228,35,2.9,2.057
2027-01-08T09:32:02Z,51.450180,-2.574228,24,2.3,2.052
2027-01-08T09:32:03Z,51.450270,-2.574228,37,2.5,2.059
2027-01-08T09:32:04Z,51.450360,-2.574228,26,2.9,2.054
2027-01-08T09:32:05Z,51.450450,-2.574228,31,2.7,2.055
2027-01-08T09:32:06Z,51.450540,-2.574228,33,3.3,2.051
2027-01-08T09:32:07Z,51.450630,-2.574228,39,3.6,2.067
2027-01-08T09:32:08Z,51.450719,-2.574228,24,3.1,2.046
2027-01-08T09:32:09Z,51.450809,-2.574228,33,3.2,2.049
2027-01-08T09:32:10Z,51.450899,-2.574228,24,3.1,2.059
2027-01-08T09:32:11Z,51.450989,-2.574228,28,2.9,2.043
2027-01-08T09:32:12Z,51.450989,-2.574372,29,3.0,2.057
2027-01-08T09:32:13Z,51.450989,-2.574516,41,2.7,2.045
2027-01-08T09:32:14Z,51.450989,-2.574661,36,2.8,2.058
2027-01-08T09:32:15Z,51.450989,-2.574805,38,3.2,2.064
2027-01-08T09:32:16Z,51.450989,-2.574949,41,2.5,2.056
2027-01-08T09:32:17Z,51.450989,-2.575094,45,2.9,2.062
2027-01-08T09:32:18Z,51.450989,-2.575238,35,2.9,2.065
2027-01-08T09:32:19Z,51.450989,-2.575382,41,2.9,2.062
2027-01-08T09:32:20Z,51.450989,-2.575526,29,2.8,2.062
2027-01-08T09:32:21Z,51.450989,-2.575671,37,2.7,2.060
2027-01-08T09:32:22Z,51.450989,-2.575815,38,3.4,2.063
2027-01-08T09:32:23Z,51.450989,-2.575959,36,2.9,2.057
2027-01-08T09:32:24Z,51.450989,-2.576104,36,3.4,2.066
2027-01-08T09:32:25Z,51.450989,-2.576248,45,3.1,2.057
2027-01-08T09:32:26Z,51.450989,-2.576392,43,2.9,2.860
2027-01-08T09:32:27Z,51.450989,-2.576537,30,2.9,2.066
2027-01-08T09:32:28Z,51.450989,-2.576681,34,2.6,2.058
2027-01-08T09:32:29Z,51.450989,-2.576825,48,3.4,2.057
2027-01-08T09:32:30Z,51.450989,-2.576970,38,3.0,2.055
2027-01-08T09:32:31Z,51.450989,-2.577114,41,2.9,2.052
2027-01-08T09:32:32Z,51.450989,-2.577258,38,2.9,2.055
2027-01-08T09:32:33Z,51.450989,-2.577402,36,3.3,2.069
2027-01-08T09:32:34Z,51.450989,-2.577547,40,2.9,2.063
2027-01-08T09:32:35Z,51.450989,-2.577691,41,2.8,2.067
2027-01-08T09:32:36Z,51.450989,-2.577835,37,2.8,2.057
2027-01-08T09:32:37Z,51.450989,-2.577980,38,2.9,2.064
2027-01-08T09:32:38Z,51.450989,-2.578124,50,3.2,2.061
2027-01-08T09:32:39Z,51.450989,-2.578268,37,3.0,2.056
2027-01-08T09:32:40Z,51.450989,-2.578413,44,3.3,2.062

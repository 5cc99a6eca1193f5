Mission nyanza_blood, wind from 090 at 6.5 m/s
Entries: 25 of 30 (3 removed)
Required reserve: 150 Wh
Zones avoided: 1
Chosen for approach low_pass: when wind from 0 to 180 up to 12

 #  Entry                        East   North   Alt   Time  Reserve  Fallback       Reserve there
 1  launch muhanga                  0       0  1800   0:00    888.0
 2  fly south_gate               1000   -2000  1950   1:32    860.8  muhanga                841.7
 3  fly ruhango                  3000  -14000  1950   9:16    791.1  ruhango_field          766.5
 4  lights on
 5  fly ridge                    1500  -24000  2050  15:15    728.3  ruhango_field          678.9
 6  lights off
 7  fly nyanza_wait              -800  -31000  1950  19:26    690.6  nyanza_field           676.5
 8  speed 20
 9  fly nyanza_wait/triangle/2   -400  -30700  1950  20:01    686.5  nyanza_field           674.2
10  fly nyanza_wait/triangle/3  -1200  -30700  1950  20:31    682.9  nyanza_field           666.9
11  fly nyanza_wait/triangle/1   -800  -31000  1950  21:05    678.7  nyanza_field           663.5
12  speed 28
13  fly hospital/low_pass/1     -1800  -33000  1870  22:19    667.7  nyanza_field           639.9
14  speed 20
15  fly hospital/low_pass/2     -1185  -33000  1820  23:05    662.2  nyanza_field           633.3
16  drop                        -1185  -33000  1820  23:05    662.2
17  fly hospital/low_pass/3      -600  -33000  1890  23:48    651.9  nyanza_field           626.6
18  speed 28
19  fly ridge                    1500  -24000  2050  29:46    589.4  nyanza_field           551.5
20  lights on
21  fly ruhango                  3000  -14000  1950  36:11    536.0  ruhango_field          512.7
22  lights off
23  fly south_gate               1000   -2000  1950  43:21    476.3  muhanga                458.1
24  fly muhanga                     0       0  1800  44:34    466.1  muhanga                458.1
25  land                            0       0  1800  44:34    458.1

Plan                 First rust   Rust (m2 x years)  Patched (m2)
All three            20.6 years                 240             4
Seal every 4 years   12.6 years                1388             0
Wash each spring      7.2 years                4394             0
Patch every 5 years   6.3 years                3332           202
Do nothing            6.3 years                5292             0

With nothing done, the decade in which rust begins (O is a drain, # a column):
#44444...44.........#...................#...................#...................
4333333332233333333...44444.433.................................................
32222222222222233334333333333223444444.....43344434.............................
32222222222222222234333333333223333344....432222234..................44.........
32222222222222222234332222222222333344....421111134..................33.........
32222222222222222334433222222222333344......111114...................22.........
.322222222222223334..433222222223344.........1114....................22.........
.42222222122233334....4332222222344............112...................22.........
.422111111O2222223....32211111O222223......4322111O222234.......322221O2233.....
.43222222222223334....43333222223444.........4443224.................22.........
.322222222222222334..4333332222233334......444443224.................23.........
322222222222222222344333222222223333334...4444443224.................33.........
322222222222222222343332222322223333334...443444322444...............33.........
322222222222222222343333333332233333334...44444.433..................44.........
33222222222222222234333333343223333444...........33.............................
4333333332233333333...4444..433.................................................
#44444...44.........#...................#...................#...................

Year  Rusting (m2)  Damaged (m2)  Repairs  Spaces closed
   5           0.0           0.0        0              0
  10           6.1           1.9        1              2
  15          48.2          14.8        4              7
  20          94.3          37.7        4             12
  25         106.2          83.8        4             17
  30          89.1         139.8        4             21
  35          79.9         185.4        3             25
  40          66.0         221.6        3             25

Repairs proposed in year 15:
  6.88 m2, 2 to 6.25 m east and 4 to 12.75 m south, closing #1 #2 #17 #18
  4.88 m2, 22.25 to 25.5 m east and 4 to 8.75 m south, closing #8 #9 #10
  2.75 m2, 12.5 to 16 m east and 6.5 to 9.25 m south, closing no spaces
  0.31 m2, 34.5 to 35.25 m east and 8.25 to 8.75 m south, closing no spaces

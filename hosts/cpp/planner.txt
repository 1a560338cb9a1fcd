Plan                 First rust   Rust (m2 x years)  Patched (m2)
All three            20.6 years                 197             4
Seal every 4 years   12.6 years                1438             0
Wash each spring      7.2 years                4942             0
Patch every 5 years   6.3 years                3693           228
Do nothing            6.3 years                5915             0

With nothing done, the decade in which rust begins (O is a drain, # a column):
#4444...............#...................#...................#...................
4333333333333333333344444..................3....................................
2222222222222223333323333333334444444444..422....22.............................
2222222222222222222222222333333333333333..431132224444..........................
22222222222222222222122222222233333333331242111113334.4.....4...................
2222222222222222222212222222223333333333.3331111133.........4...................
2222222222222222222222222222223333344444.....111................................
2222222222222223333323222333333333344444.......1................................
2111111112O2222222222221111111O2222222233222111111O122222234.322222211O22222234.
222222222222222332222322233333333334444434444.4444..............................
22222222222222222222122223333333333333332444444444..............................
22222222222222222222122223333333333333332333344444....4.....4...................
22222222222222222222122223333333333333332333344444..444.....4...................
222222222222222222222233333333333333333324444...................................
222223322222222222232333344443444334444434......................................
4333333333333333333344444.......................................................
#4444...............#...................#...................#...................

Year  Rusting (m2)  Damaged (m2)  Repairs  Spaces closed
   5           0.0           0.0        0              0
  10           9.4           1.9        1              2
  15          48.8          12.3        4              3
  20         120.9          30.7        6             13
  25         129.0          90.1        5             15
  30         105.6         157.3        3             19
  35          79.2         213.4        2             20
  40          63.8         253.4        2             21

Repairs proposed in year 15:
  6.06 m2, 22.25 to 26.5 m east and 3.25 to 8.75 m south, closing #8 #9 #10
  2.81 m2, 0.5 to 6.25 m east and 8.25 to 8.75 m south, closing no spaces
  2.88 m2, 11 to 16.75 m east and 8.25 to 8.75 m south, closing no spaces
  0.56 m2, 34 to 35.25 m east and 8.25 to 8.75 m south, closing no spaces

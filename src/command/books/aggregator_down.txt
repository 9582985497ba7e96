Books as of 02:40:00

Shift 1, 00:00:00 to 01:00:00, closed with line 1 missing, final at 02:10:00
  kg         total  corrections  sum
  paper          0            0    0
  cardboard      0            0    0
  plastic        0          360  360
  aluminum       0            0    0
  steel          0            0    0
  all            0          360  360

Shift 2, 01:00:00 to 02:00:00, closed with line 1 missing, final at 02:10:00
  kg         total  corrections    sum
  paper          0            0      0
  cardboard      0          574    574
  plastic        0            0      0
  aluminum       0          257    257
  steel          0        1,065  1,065
  all            0        1,896  1,896

Shift 3, 02:00:00 to 03:00:00, open
  kg         total  corrections  sum
  paper          0            0    0
  cardboard      0            0    0
  plastic        0            0    0
  aluminum       0            0    0
  steel          0            0    0
  all            0            0    0

Audit passed: the books match the scales.

Books as of 03:05:00

Shift 1, 00:00:00 to 01:00:00, closed with no line missing, final at 01:00:10
  kg         total  corrections    sum
  paper          0            0      0
  cardboard    574            0    574
  plastic      360            0    360
  aluminum     569            0    569
  steel      1,065            0  1,065
  all        2,568            0  2,568

Shift 2, 01:00:00 to 02:00:00, closed with no line missing, final at 02:00:10
  kg         total  corrections  sum
  paper          0            0    0
  cardboard      0            0    0
  plastic        0            0    0
  aluminum       0            0    0
  steel          0            0    0
  all            0            0    0

Shift 3, 02:00:00 to 03:00:00, closed with no line missing, final at 03:00:40
  kg         total  corrections  sum
  paper          0            0    0
  cardboard      0            0    0
  plastic        0            0    0
  aluminum       0            0    0
  steel          0            0    0
  all            0            0    0

Shift 4, 03:00:00 to 04:00:00, open
  kg         total  corrections  sum
  paper          0            0    0
  cardboard      0            0    0
  plastic        0            0    0
  aluminum       0            0    0
  steel          0            0    0
  all            0            0    0

Audit passed: the books match the scales.

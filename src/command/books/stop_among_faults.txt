Books as of 02:20:00

Shift 1, 00:00:00 to 01:00:00, closed with line 3 missing, final at 01:20:00
  kg         total  corrections    sum
  paper        571          495  1,066
  cardboard      0            0      0
  plastic        0            0      0
  aluminum       0            0      0
  steel      1,710            0  1,710
  all        2,281          495  2,776

Shift 2, 01:00:00 to 02:00:00, closed with no line missing, final at 02:10:40
  kg         total  corrections    sum
  paper          0            0      0
  cardboard    530            0    530
  plastic    1,320            0  1,320
  aluminum     348            0    348
  steel        991            0    991
  all        3,189            0  3,189

Shift 3, 02:00:00 to 03:00:00, open
  kg         total  corrections  sum
  paper          0            0    0
  cardboard    505            0  505
  plastic        0            0    0
  aluminum       0            0    0
  steel          0            0    0
  all          505            0  505

Audit passed: the books match the scales.

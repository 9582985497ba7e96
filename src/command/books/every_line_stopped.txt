Books as of 01:05:00

Shift 1, 00:00:00 to 01:00:00, closed with no line missing, final at 01:00:10
  kg         total  corrections    sum
  paper          0            0      0
  cardboard  1,052            0  1,052
  plastic    1,026            0  1,026
  aluminum       0            0      0
  steel      1,056            0  1,056
  all        3,134            0  3,134

Shift 2, 01:00:00 to 02:00:00, open
  kg         total  corrections  sum
  paper          0            0    0
  cardboard      0            0    0
  plastic        0            0    0
  aluminum       0            0    0
  steel          0            0    0
  all            0            0    0

Audit passed: the books match the scales.

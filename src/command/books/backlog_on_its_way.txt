Books as of 01:50:15

Shift 1, 00:00:00 to 01:00:00, closed with line 1 missing, waiting for line 1
  kg          total  corrections     sum
  paper       6,257        3,605   9,862
  cardboard   6,279        4,691  10,970
  plastic     3,204        2,100   5,304
  aluminum    3,595        2,180   5,775
  steel       8,443        3,379  11,822
  all        27,778       15,955  43,733

Shift 2, 01:00:00 to 02:00:00, open
  kg         total  corrections  sum
  paper          0            0    0
  cardboard      0            0    0
  plastic        0            0    0
  aluminum       0            0    0
  steel          0            0    0
  all            0            0    0

Audit passed: the books match the scales.

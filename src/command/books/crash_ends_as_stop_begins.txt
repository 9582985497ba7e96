Books as of 01:05:00

Shift 1, 00:00:00 to 01:00:00, closed with no line missing, final at 01:00:40
  kg         total  corrections    sum
  paper        497            0    497
  cardboard      0            0      0
  plastic      685            0    685
  aluminum       0            0      0
  steel      2,698            0  2,698
  all        3,880            0  3,880

Shift 2, 01:00:00 to 02:00:00, open
  kg         total  corrections  sum
  paper          0            0    0
  cardboard      0            0    0
  plastic        0            0    0
  aluminum       0            0    0
  steel          0            0    0
  all            0            0    0

Audit passed: the books match the scales.

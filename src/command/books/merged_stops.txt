Books as of 01:50:00

Shift 1, 00:00:00 to 01:00:00, closed with no line missing, final at 01:00:40
  kg         total  corrections    sum
  paper        497            0    497
  cardboard      0            0      0
  plastic      685            0    685
  aluminum       0            0      0
  steel      2,698            0  2,698
  all        3,880            0  3,880

Shift 2, 01:00:00 to 02:00:00, open
  kg         total  corrections    sum
  paper          0            0      0
  cardboard  1,464            0  1,464
  plastic      414            0    414
  aluminum     264            0    264
  steel          0            0      0
  all        2,142            0  2,142

Audit passed: the books match the scales.

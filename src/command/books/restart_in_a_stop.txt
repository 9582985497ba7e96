Books as of 06:00:00

Shift 1, 00:00:00 to 01:00:00, closed with no line missing, final at 01:00:40
  kg         total  corrections    sum
  paper        497            0    497
  cardboard      0            0      0
  plastic      685            0    685
  aluminum       0            0      0
  steel      2,698            0  2,698
  all        3,880            0  3,880

Shift 2, 01:00:00 to 02:00:00, closed with no line missing, final at 02:00:40
  kg         total  corrections    sum
  paper          0            0      0
  cardboard    937            0    937
  plastic        0            0      0
  aluminum     579            0    579
  steel      1,044            0  1,044
  all        2,560            0  2,560

Audit passed: the books match the scales.

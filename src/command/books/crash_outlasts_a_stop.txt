Books as of 02:15:00

Shift 1, 00:00:00 to 01:00:00, closed with no line missing, final at 01:00:40
  kg         total  corrections    sum
  paper        497            0    497
  cardboard      0            0      0
  plastic      685            0    685
  aluminum       0            0      0
  steel      2,698            0  2,698
  all        3,880            0  3,880

Shift 2, 01:00:00 to 02:00:00, closed with line 2 missing, waiting for line 2
  kg         total  corrections    sum
  paper          0            0      0
  cardboard    937            0    937
  plastic        0            0      0
  aluminum     579            0    579
  steel      1,044            0  1,044
  all        2,560            0  2,560

Shift 3, 02:00:00 to 03:00:00, open
  kg         total  corrections    sum
  paper        677            0    677
  cardboard      0            0      0
  plastic      409            0    409
  aluminum     290            0    290
  steel          0            0      0
  all        1,376            0  1,376

Audit passed: the books match the scales.

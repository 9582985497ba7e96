Books as of 08:30:00

Shift 1, 00:00:00 to 08:00:00, closed with line 2 missing, waiting for line 2
  kg          total  corrections     sum
  paper       6,050            0   6,050
  cardboard   9,020            0   9,020
  plastic     4,996            0   4,996
  aluminum    2,706            0   2,706
  steel      13,709            0  13,709
  all        36,481            0  36,481

Shift 2, 08:00:00 to 16:00:00, open
  kg         total  corrections  sum
  paper          0            0    0
  cardboard      0            0    0
  plastic      396            0  396
  aluminum     355            0  355
  steel          0            0    0
  all          751            0  751

Audit passed: the books match the scales.

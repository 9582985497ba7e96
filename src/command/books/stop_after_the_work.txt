Books as of 05:00:00

Shift 1, 00:00:00 to 01:00:00, closed with no line missing, final at 01:00:40
  kg         total  corrections    sum
  paper        497            0    497
  cardboard  1,052            0  1,052
  plastic    1,711            0  1,711
  aluminum       0            0      0
  steel      2,698            0  2,698
  all        5,958            0  5,958

Audit passed: the books match the scales.

Books as of 01:30:00

Shift 1, 00:00:00 to 01:00:00, closed with lines 1, 2 missing, final at 01:15:30
  kg         total  corrections    sum
  paper        497            0    497
  cardboard  1,052            0  1,052
  plastic    1,376          335  1,711
  aluminum       0            0      0
  steel      1,975          723  2,698
  all        4,900        1,058  5,958

Shift 2, 01:00:00 to 02:00:00, open
  kg         total  corrections    sum
  paper        599            0    599
  cardboard  1,431            0  1,431
  plastic      414            0    414
  aluminum       0            0      0
  steel          0            0      0
  all        2,444            0  2,444

Audit passed: the books match the scales.

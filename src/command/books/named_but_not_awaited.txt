Books as of 02:00:00

Shift 1, 00:00:00 to 01:00:00, closed with lines 2, 3 missing, waiting for line 2
  kg         total  corrections    sum
  paper      1,066            0  1,066
  cardboard    540            0    540
  plastic      411            0    411
  aluminum       0            0      0
  steel      1,710            0  1,710
  all        3,727            0  3,727

Shift 2, 01:00:00 to 02:00:00, open
  kg         total  corrections    sum
  paper          0            0      0
  cardboard    530            0    530
  plastic    1,320            0  1,320
  aluminum       0            0      0
  steel          0            0      0
  all        1,850            0  1,850

Shift 3, 02:00:00 to 03:00:00, open
  kg         total  corrections  sum
  paper          0            0    0
  cardboard      0            0    0
  plastic        0            0    0
  aluminum       0            0    0
  steel          0            0    0
  all            0            0    0

Audit passed: the books match the scales.

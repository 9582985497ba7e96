Shift 1, 00:00:00 to 01:00:00, closed with line 3 missing, final at 02:07:17
  kg         total  corrections  weighed
  paper      1,628            0    1,628
  cardboard      0            0        0
  plastic      620            0      620
  aluminum     575            0      575
  steel      2,128            0    2,128

Shift 2, 01:00:00 to 02:00:00, closed with line 3 missing, final at 02:07:17
  kg         total  corrections  weighed
  paper      1,279            0    1,279
  cardboard    538            0      538
  plastic      393            0      393
  aluminum     661            0      661
  steel          0          816      816

Bales: 16 weighed, 1 of them counted as corrections.
Messages: 838 sent, 158 lost, 75 repeated, 51 delayed.
Audit passed: the books match the scales.

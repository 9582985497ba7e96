Shift 1, 00:00:00 to 01:00:00, closed with no line missing, final at 01:00:40
  kg         total  corrections  weighed
  paper          0            0        0
  cardboard    476            0      476
  plastic      402            0      402
  aluminum     639            0      639
  steel          0            0        0

Shift 2, 01:00:00 to 02:00:00, closed with no line missing, final at 02:03:10
  kg         total  corrections  weighed
  paper          0            0        0
  cardboard    489            0      489
  plastic      333            0      333
  aluminum       0            0        0
  steel      1,906            0    1,906

Bales: 8 weighed, 0 of them counted as corrections.
Messages: 608 sent, 328 lost, 80 repeated, 178 delayed.
Audit passed: the books match the scales.

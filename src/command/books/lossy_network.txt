Shift 1, 00:00:00 to 08:00:00, closed with no line missing, final at 08:00:40
  kg         total  corrections  weighed
  paper      6,079            0    6,079
  cardboard  4,338            0    4,338
  plastic    5,152            0    5,152
  aluminum   3,240            0    3,240
  steel      9,466            0    9,466

Bales: 56 weighed, 0 of them counted as corrections.
Messages: 3,352 sent, 1,299 lost, 204 repeated, 221 delayed.
Audit passed: the books match the scales.

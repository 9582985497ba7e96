Shift 1, 00:00:00 to 08:00:00, closed with line 2 missing, final at 09:00:00
  kg          total  corrections  weighed
  paper       6,050            0    6,050
  cardboard   9,020            0    9,020
  plastic     4,996            0    4,996
  aluminum    2,706          951    3,657
  steel      13,709            0   13,709

Shift 2, 08:00:00 to 16:00:00, closed with no line missing, final at 16:00:40
  kg          total  corrections  weighed
  paper       6,719            0    6,719
  cardboard   6,368            0    6,368
  plastic     6,994            0    6,994
  aluminum    4,161            0    4,161
  steel      12,641            0   12,641

Bales: 141 weighed, 3 of them counted as corrections.
Messages: 7,594 sent, 0 lost, 0 repeated, 0 delayed.
Audit passed: the books match the scales.

Books as of 25:00:00

Shift 1, 00:00:00 to 08:00:00, closed with no line missing, final at 08:00:40
  kg          total  corrections     sum
  paper       6,050            0   6,050
  cardboard   9,020            0   9,020
  plastic     4,996            0   4,996
  aluminum    3,657            0   3,657
  steel      13,709            0  13,709
  all        37,432            0  37,432

Shift 2, 08:00:00 to 16:00:00, closed with no line missing, final at 16:00:40
  kg          total  corrections     sum
  paper       4,996            0   4,996
  cardboard   4,972            0   4,972
  plastic     4,693            0   4,693
  aluminum    1,470            0   1,470
  steel       7,946            0   7,946
  all        24,077            0  24,077

Shift 3, 16:00:00 to 24:00:00, closed with no line missing, final at 24:00:40
  kg          total  corrections     sum
  paper       3,262            0   3,262
  cardboard   2,509            0   2,509
  plastic     3,749            0   3,749
  aluminum    1,691            0   1,691
  steel         780            0     780
  all        11,991            0  11,991

Audit passed: the books match the scales.

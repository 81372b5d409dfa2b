[
  [1982, 546, 525, 2734, 1272, 2915, 114, 715, 496, 1524, 732, 7],
  [24001, 20440, 25251, 33588, 7039, 31898, 7, 37213, 47024, 7337, 213380, 25480],
  [65, 623, 1512, 737, 315, 7, 152, 124, 20, 1736, 130, 283],
  [55, 543, 7, 8, 918, 161, 577, 686, 729, 616, 197, 27],
  [160, 703, 431, 1441, 426, 327, 207, 7, 174, 1221, 323, 4],
  [164, 3504, 238, 1454, 757, 737, 903, 222, 199, 679, 370, 7],
  [86, 8, 55, 7, 486, 577, 986, 616, 881, 45, 491, 27],
  [431, 1206, 160, 426, 327, 7, 1183, 1013, 174, 603, 4, 2370],
  [636, 164, 390, 2956, 903, 757, 533, 737, 2022, 199, 7, 902],
  [89, 271, 7, 2497, 403, 600, 763, 242, 751, 667, 77, 279],
  [215, 748, 7, 205, 958, 264, 763, 600, 1342, 77, 1526, 115],
  [6, 0, 7, 11, 12, 25, 3, 1, 9, 22, 4, 15]
]

#####################################
#.............###...................#
#.............###...................#
#...................................#
#.............###.........###.......#
#.............###.........###.......#
#.............###.........###.......#
#...................................#
#...................................#
#...................................#
#.............###...................#
#.............###...................#
#####################################

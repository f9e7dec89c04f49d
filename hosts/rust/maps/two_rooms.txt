#############
#.....#.....#
#...........#
#.....#.....#
#.....#.....#
#...........#
#...........#
#...........#
#.....#.....#
#############

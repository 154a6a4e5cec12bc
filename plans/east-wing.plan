// A short first drill. Tom leaves by himself, but turns back for his coat.
title East wing

map
#######################
#k.....%#o..%..P#t%.%W#
#..===..#...%...#.%.%.#
#.......#==.....#.....#
####+#######/######+###
1.@...................#
#.....................2
###+##############+####
#.........#...........#
#..=====..#.==.==.==.T#
#m.......%#s..........#
#######################
end

room @ Corridor
room k Kitchen
room o Accounts
room t Toilets
room m Meeting room
room s Sales

exit 1 West stairs
exit 2 East stairs

person P waits Priya Nair
person T leaves Tom Okafor
person W wanders Wen Li
coat T at k

time 2:30
block 1 at 0:40
block 2 at 2:50

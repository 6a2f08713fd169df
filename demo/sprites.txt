.....555555.....|.............555|................|5555555555555555
...5522222255...|............5115|..555......555..|5444444444444445
..522112222225..|...........51145|.52225....52225.|5444444114444445
.52211122211225.|..........51145.|5211225..5222225|5444441441444445
.52211222211225.|.........51145..|5212222552222225|5444414444144445
5222222222222225|........51145...|5222222222222225|5444144444414445
5222222112222225|..55...51145....|5222222222222225|5441444344441445
5222222112222225|..535.51145.....|.52222222222225.|5444144444414445
.55555555555555.|...5351145......|.52222222222225.|5444414444144445
...5111111115...|....53145.......|..522222222225..|5444441441444445
...5115115115...|....5535........|...5222222225...|5444444114444445
...5111111115...|...535535.......|....52222225....|5444444444443345
...5151111515...|..535..535......|.....522225.....|5433344444334445
...5115555115...|5535....55......|......5225......|5433344433444445
....51111115....|535.............|.......55.......|5444443344444445
.....555555.....|555.............|................|5555555555555555

Walls with single stud, rated 35 dB: length 12, cost 480
  25 dB  6  1A bedroom (tower.plan:3:13)  beside  floor 1 duct (tower.plan:6:16)
  25 dB  6  2A living (tower.plan:11:17)  beside  floor 2 duct (tower.plan:14:20)

Walls with double board, rated 50 dB: length 2, cost 130
  45 dB  2  1B kitchen (tower.plan:3:23)  beside  1A bedroom (tower.plan:3:13)

Floors with plain slab, rated 50 dB: area 36, cost 1,080
  50 dB  18  1A living (tower.plan:3:3)    below  2A bedroom (tower.plan:11:7)
  50 dB  18  2A living (tower.plan:11:17)  above  1A bedroom (tower.plan:3:13)

Warnings
  tower.plan:11:27: possible missing wall: one enclosure has the labels entry + closet

13 rooms, 3 apartments, 25 shared boundaries: 5 needing attention, 1 warning
Total cost 1,690, leaving 0 boundaries untreated

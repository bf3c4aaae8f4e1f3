Walls, by length in grid units
  2  1B kitchen (tower.plan:3:23)  beside  1A bedroom (tower.plan:3:13)

Floors, by area in grid cells
  18  1A living (tower.plan:3:3)    below  2A bedroom (tower.plan:11:7)
  18  2A living (tower.plan:11:17)  above  1A bedroom (tower.plan:3:13)

Shaft: duct on floors 1 to 2, which carries noise
  6  1A bedroom (tower.plan:3:13)  beside  floor 1 duct (tower.plan:6:16)   quiet
  6  2A living (tower.plan:11:17)  beside  floor 2 duct (tower.plan:14:20)  noisy

Warnings
  tower.plan:11:27: possible missing wall: one enclosure has the labels entry + closet

13 rooms, 3 apartments, 25 shared boundaries: 5 needing attention, 1 warning

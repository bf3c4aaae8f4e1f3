room,sound,use,level,limit
bedroom,quiet,private,,30
bed,quiet,private,,30
study,quiet,private,,35
kitchen,noisy,private,75,
living room,noisy,private,80,
living,noisy,private,80,
bath,noisy,private,70,
studio,both,private,80,30
entry,neutral,private,,
closet,neutral,private,,
hallway,neutral,common,,
stairs,noisy,common,72,
gym,noisy,common,95,
lift,noisy,shaft,78,
chute,noisy,shaft,74,
duct,neutral,shaft,,

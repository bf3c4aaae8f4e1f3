room,sound,use
bedroom,quiet,private
bed,quiet,private
study,quiet,private
kitchen,noisy,private
living room,noisy,private
living,noisy,private
bath,noisy,private
studio,both,private
entry,neutral,private
closet,neutral,private
hallway,neutral,common
stairs,noisy,common
gym,noisy,common
lift,noisy,shaft
chute,noisy,shaft
duct,neutral,shaft

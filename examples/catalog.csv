name,for,rating,cost
single stud,wall,35,40
double board,wall,50,65
twin stud,wall,60,110
plain slab,floor,50,30
floating floor,floor,65,85

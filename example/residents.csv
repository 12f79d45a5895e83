Resident,Likes,Dislikes,Avoids
Alf,Sausage and mash; bacon,spices; lentils,
Beryl,fish; Porridge,lamb,gluten
Cyril,Cottage pie; Roast beef,onion; mushroom,
Doris,chicken,prunes,milk
Edna,cheese; Toast,,beef; chicken; fish; lamb; pork
Farida,Lentil dal; lamb,,pork; nuts
George,Fish and chips,pepper; tomato,egg
Hilda,Macaroni cheese,fish,
Ivor,Scotch broth; egg,beans,milk; gluten
Joyce,Chicken korma; banana,cabbage,fish

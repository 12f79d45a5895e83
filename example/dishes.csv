Dish,Meals,Ingredients,On the side
Porridge,breakfast,oats; milk,
Toast,breakfast,bread; butter,
Boiled eggs,breakfast,egg,
Fruit salad,breakfast,apple; banana,
Stewed prunes,breakfast,prunes; sugar,
Grilled tomatoes,breakfast,tomato; vegetable oil,
Bacon roll,breakfast,bacon; bread,
Yogurt and banana,breakfast,yogurt; banana,
Cottage pie,lunch,beef; carrot; gravy; mash,
Roast chicken,lunch,chicken; potato; carrot; peas,
Roast beef,lunch,beef; potato; cabbage; gravy; batter,
Fish pie,lunch,haddock; peas; white sauce; mash,
Cod in parsley sauce,lunch,cod; parsley sauce; potato,
Fish and chips,lunch,cod; batter; potato; peas,
Poached salmon,lunch,salmon; potato; cucumber,
Sausage and mash,lunch,sausage; mash; gravy,gravy
Lamb hotpot,lunch,lamb; potato; onion; carrot,
Chicken korma,lunch,chicken; korma sauce; rice,
Chicken casserole,lunch,chicken; carrot; soup powder,
Lentil dal,lunch; supper,lentils; onion; spices; rice,
Vegetable stir-fry,lunch,pepper; cabbage; mushroom; soy sauce; rice,
Stuffed peppers,lunch; supper,pepper; rice; tomato,
Macaroni cheese,lunch; supper,pasta; cheese sauce,
Omelette,lunch; supper,egg; vegetable oil,
Jacket potato and beans,lunch; supper,potato; baked beans,
Leek and potato soup,supper,leek; potato; cream,
Tomato soup,supper,tomato; onion; carrot,
Scotch broth,supper,lamb; barley; carrot; leek,
Ham salad,supper,ham; lettuce; tomato; cucumber,
Tuna sandwiches,supper,tuna; mayonnaise; bread,
Cheese and onion quiche,supper,pastry; egg; cheese; onion,
Chicken and rice soup,supper,chicken; rice; carrot,
Bought-in pasties,supper,,

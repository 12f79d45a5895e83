Dish,Meals,Ingredients,Soft,Minced,Pureed
Porridge,breakfast,oats; milk,yes,yes,yes
Stewed apple,breakfast,apple,yes,yes,yes
Scrambled eggs,breakfast,egg,yes,yes,milk
Toast,breakfast,bread; butter,no,no,no
Cottage pie,lunch,beef; carrot; potato,yes,gravy,gravy
Roast chicken,lunch,chicken; carrot; potato,yes,gravy,gravy; cream
Lentil dal,lunch; supper,lentils; rice,yes,yes,yes
Ham salad,lunch; supper,ham; lettuce; tomato,no,no,no
Tomato soup,supper,tomato; carrot,yes,yes,thickener
Rice pudding,supper,rice; milk,yes,yes,cream; almond essence

Week,Day,Meal,Dish
1,Monday,breakfast,Porridge
1,Monday,breakfast,Fruit salad
1,Monday,breakfast,Boiled eggs
1,Monday,lunch,Cottage pie
1,Monday,lunch,Fish pie
1,Monday,lunch,Omelette
1,Monday,supper,Tomato soup
1,Monday,supper,Chicken and rice soup
1,Monday,supper,Macaroni cheese
1,Tuesday,breakfast,Toast
1,Tuesday,breakfast,Fruit salad
1,Tuesday,breakfast,Boiled eggs
1,Tuesday,lunch,Lamb hotpot
1,Tuesday,lunch,Macaroni cheese
1,Tuesday,lunch,Poached salmon
1,Tuesday,lunch,Jacket potato and beans
1,Tuesday,supper,Ham salad
1,Tuesday,supper,Leek and potato soup
1,Tuesday,supper,Omelette
1,Tuesday,supper,Jacket potato and beans
1,Wednesday,breakfast,Yogurt and banana
1,Wednesday,breakfast,Fruit salad
1,Wednesday,breakfast,Boiled eggs
1,Wednesday,lunch,Chicken korma
1,Wednesday,lunch,Stuffed peppers
1,Wednesday,lunch,Poached salmon
1,Wednesday,supper,Chicken and rice soup
1,Wednesday,supper,Omelette
1,Wednesday,supper,Jacket potato and beans
1,Thursday,breakfast,Porridge
1,Thursday,breakfast,Fruit salad
1,Thursday,breakfast,Boiled eggs
1,Thursday,lunch,Sausage and mash
1,Thursday,lunch,Roast chicken
1,Thursday,lunch,Lentil dal
1,Thursday,lunch,Jacket potato and beans
1,Thursday,supper,Tuna sandwiches
1,Thursday,supper,Tomato soup
1,Thursday,supper,Chicken and rice soup
1,Thursday,supper,Macaroni cheese
1,Friday,breakfast,Toast
1,Friday,breakfast,Fruit salad
1,Friday,breakfast,Boiled eggs
1,Friday,lunch,Fish and chips
1,Friday,lunch,Omelette
1,Friday,lunch,Lamb hotpot
1,Friday,supper,Scotch broth
1,Friday,supper,Jacket potato and beans
1,Friday,supper,Omelette
1,Friday,supper,Chicken and rice soup
1,Saturday,breakfast,Yogurt and banana
1,Saturday,breakfast,Fruit salad
1,Saturday,breakfast,Boiled eggs
1,Saturday,lunch,Roast chicken
1,Saturday,lunch,Jacket potato and beans
1,Saturday,lunch,Omelette
1,Saturday,supper,Ham salad
1,Saturday,supper,Lentil dal
1,Saturday,supper,Leek and potato soup
1,Sunday,breakfast,Porridge
1,Sunday,breakfast,Fruit salad
1,Sunday,breakfast,Boiled eggs
1,Sunday,lunch,Roast beef
1,Sunday,lunch,Roast chicken
1,Sunday,lunch,Stuffed peppers
1,Sunday,lunch,Lentil dal
1,Sunday,supper,Chicken and rice soup
1,Sunday,supper,Omelette
1,Sunday,supper,Jacket potato and beans
2,Monday,breakfast,Toast
2,Monday,breakfast,Fruit salad
2,Monday,breakfast,Boiled eggs
2,Monday,lunch,Cottage pie
2,Monday,lunch,Roast chicken
2,Monday,lunch,Lentil dal
2,Monday,lunch,Omelette
2,Monday,supper,Chicken and rice soup
2,Monday,supper,Omelette
2,Monday,supper,Jacket potato and beans
2,Tuesday,breakfast,Yogurt and banana
2,Tuesday,breakfast,Fruit salad
2,Tuesday,breakfast,Boiled eggs
2,Tuesday,lunch,Lamb hotpot
2,Tuesday,lunch,Macaroni cheese
2,Tuesday,lunch,Poached salmon
2,Tuesday,lunch,Jacket potato and beans
2,Tuesday,supper,Tuna sandwiches
2,Tuesday,supper,Tomato soup
2,Tuesday,supper,Chicken and rice soup
2,Tuesday,supper,Macaroni cheese
2,Wednesday,breakfast,Porridge
2,Wednesday,breakfast,Fruit salad
2,Wednesday,breakfast,Boiled eggs
2,Wednesday,lunch,Chicken casserole
2,Wednesday,lunch,Macaroni cheese
2,Wednesday,lunch,Cod in parsley sauce
2,Wednesday,supper,Scotch broth
2,Wednesday,supper,Jacket potato and beans
2,Wednesday,supper,Omelette
2,Wednesday,supper,Chicken and rice soup
2,Thursday,breakfast,Toast
2,Thursday,breakfast,Fruit salad
2,Thursday,breakfast,Boiled eggs
2,Thursday,lunch,Sausage and mash
2,Thursday,lunch,Roast chicken
2,Thursday,lunch,Lentil dal
2,Thursday,lunch,Jacket potato and beans
2,Thursday,supper,Ham salad
2,Thursday,supper,Lentil dal
2,Thursday,supper,Leek and potato soup
2,Friday,breakfast,Yogurt and banana
2,Friday,breakfast,Fruit salad
2,Friday,breakfast,Boiled eggs
2,Friday,lunch,Fish and chips
2,Friday,lunch,Omelette
2,Friday,lunch,Lamb hotpot
2,Friday,supper,Chicken and rice soup
2,Friday,supper,Omelette
2,Friday,supper,Jacket potato and beans
2,Saturday,breakfast,Porridge
2,Saturday,breakfast,Fruit salad
2,Saturday,breakfast,Boiled eggs
2,Saturday,lunch,Roast chicken
2,Saturday,lunch,Jacket potato and beans
2,Saturday,lunch,Omelette
2,Saturday,supper,Tomato soup
2,Saturday,supper,Chicken and rice soup
2,Saturday,supper,Macaroni cheese
2,Sunday,breakfast,Toast
2,Sunday,breakfast,Fruit salad
2,Sunday,breakfast,Boiled eggs
2,Sunday,lunch,Roast beef
2,Sunday,lunch,Roast chicken
2,Sunday,lunch,Stuffed peppers
2,Sunday,lunch,Lentil dal
2,Sunday,supper,Ham salad
2,Sunday,supper,Leek and potato soup
2,Sunday,supper,Omelette
2,Sunday,supper,Jacket potato and beans
3,Monday,breakfast,Yogurt and banana
3,Monday,breakfast,Fruit salad
3,Monday,breakfast,Boiled eggs
3,Monday,lunch,Cottage pie
3,Monday,lunch,Roast chicken
3,Monday,lunch,Lentil dal
3,Monday,lunch,Omelette
3,Monday,supper,Scotch broth
3,Monday,supper,Jacket potato and beans
3,Monday,supper,Omelette
3,Monday,supper,Chicken and rice soup
3,Tuesday,breakfast,Porridge
3,Tuesday,breakfast,Fruit salad
3,Tuesday,breakfast,Boiled eggs
3,Tuesday,lunch,Vegetable stir-fry
3,Tuesday,lunch,Lamb hotpot
3,Tuesday,lunch,Omelette
3,Tuesday,lunch,Roast chicken
3,Tuesday,supper,Ham salad
3,Tuesday,supper,Lentil dal
3,Tuesday,supper,Leek and potato soup
3,Wednesday,breakfast,Toast
3,Wednesday,breakfast,Fruit salad
3,Wednesday,breakfast,Boiled eggs
3,Wednesday,lunch,Chicken korma
3,Wednesday,lunch,Stuffed peppers
3,Wednesday,lunch,Poached salmon
3,Wednesday,supper,Chicken and rice soup
3,Wednesday,supper,Omelette
3,Wednesday,supper,Jacket potato and beans
3,Thursday,breakfast,Yogurt and banana
3,Thursday,breakfast,Fruit salad
3,Thursday,breakfast,Boiled eggs
3,Thursday,lunch,Sausage and mash
3,Thursday,lunch,Roast chicken
3,Thursday,lunch,Lentil dal
3,Thursday,lunch,Jacket potato and beans
3,Thursday,supper,Tomato soup
3,Thursday,supper,Chicken and rice soup
3,Thursday,supper,Macaroni cheese
3,Friday,breakfast,Porridge
3,Friday,breakfast,Fruit salad
3,Friday,breakfast,Boiled eggs
3,Friday,lunch,Fish and chips
3,Friday,lunch,Omelette
3,Friday,lunch,Lamb hotpot
3,Friday,supper,Ham salad
3,Friday,supper,Leek and potato soup
3,Friday,supper,Omelette
3,Friday,supper,Jacket potato and beans
3,Saturday,breakfast,Toast
3,Saturday,breakfast,Fruit salad
3,Saturday,breakfast,Boiled eggs
3,Saturday,lunch,Roast chicken
3,Saturday,lunch,Jacket potato and beans
3,Saturday,lunch,Omelette
3,Sunday,breakfast,Yogurt and banana
3,Sunday,breakfast,Fruit salad
3,Sunday,breakfast,Boiled eggs
3,Sunday,lunch,Roast beef
3,Sunday,lunch,Roast chicken
3,Sunday,lunch,Stuffed peppers
3,Sunday,lunch,Lentil dal
3,Sunday,supper,Tuna sandwiches
3,Sunday,supper,Tomato soup
3,Sunday,supper,Chicken and rice soup
3,Sunday,supper,Macaroni cheese
4,Monday,breakfast,Porridge
4,Monday,breakfast,Fruit salad
4,Monday,breakfast,Boiled eggs
4,Monday,lunch,Cottage pie
4,Monday,lunch,Roast chicken
4,Monday,lunch,Lentil dal
4,Monday,lunch,Omelette
4,Monday,supper,Chicken and rice soup
4,Monday,supper,Omelette
4,Monday,supper,Jacket potato and beans
4,Tuesday,breakfast,Toast
4,Tuesday,breakfast,Fruit salad
4,Tuesday,breakfast,Boiled eggs
4,Tuesday,lunch,Lamb hotpot
4,Tuesday,lunch,Macaroni cheese
4,Tuesday,lunch,Poached salmon
4,Tuesday,lunch,Jacket potato and beans
4,Tuesday,supper,Tomato soup
4,Tuesday,supper,Chicken and rice soup
4,Tuesday,supper,Macaroni cheese
4,Wednesday,breakfast,Yogurt and banana
4,Wednesday,breakfast,Fruit salad
4,Wednesday,breakfast,Boiled eggs
4,Wednesday,lunch,Chicken korma
4,Wednesday,lunch,Stuffed peppers
4,Wednesday,lunch,Poached salmon
4,Wednesday,supper,Ham salad
4,Wednesday,supper,Leek and potato soup
4,Wednesday,supper,Omelette
4,Wednesday,supper,Jacket potato and beans
4,Thursday,breakfast,Porridge
4,Thursday,breakfast,Fruit salad
4,Thursday,breakfast,Boiled eggs
4,Friday,breakfast,Toast
4,Friday,breakfast,Fruit salad
4,Friday,breakfast,Boiled eggs
4,Friday,lunch,Fish and chips
4,Friday,lunch,Omelette
4,Friday,lunch,Lamb hotpot
4,Friday,supper,Tuna sandwiches
4,Friday,supper,Tomato soup
4,Friday,supper,Chicken and rice soup
4,Friday,supper,Macaroni cheese
4,Saturday,breakfast,Yogurt and banana
4,Saturday,breakfast,Fruit salad
4,Saturday,breakfast,Boiled eggs
4,Saturday,lunch,Roast chicken
4,Saturday,lunch,Jacket potato and beans
4,Saturday,lunch,Omelette
4,Saturday,supper,Scotch broth
4,Saturday,supper,Jacket potato and beans
4,Saturday,supper,Omelette
4,Saturday,supper,Chicken and rice soup
4,Sunday,breakfast,Porridge
4,Sunday,breakfast,Fruit salad
4,Sunday,breakfast,Boiled eggs
4,Sunday,lunch,Roast beef
4,Sunday,lunch,Roast chicken
4,Sunday,lunch,Stuffed peppers
4,Sunday,lunch,Lentil dal
4,Sunday,supper,Cheese and onion quiche
4,Sunday,supper,Leek and potato soup
4,Sunday,supper,Omelette

Week,Day,Meal,Dish
1,Monday,breakfast,Porridge
1,Monday,breakfast,Stewed apple
1,Monday,breakfast,Toast
1,Monday,lunch,Cottage pie
1,Monday,lunch,Roast chicken
1,Monday,lunch,Ham salad
1,Monday,supper,Tomato soup
1,Monday,supper,Rice pudding
1,Monday,supper,Lentil dal

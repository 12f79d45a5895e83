Ingredient,Contains,Kind of
almond,nothing else,nuts
almond essence,nothing else,
apple,nothing else,
beef,nothing else,
bread,flour,
butter,milk,
carrot,nothing else,
chicken,nothing else,
cream,milk,
egg,nothing else,
flour,gluten,
gluten,nothing else,
gravy,flour; beef,
ham,nothing else,
lentils,nothing else,
lettuce,nothing else,
milk,nothing else,
nuts,nothing else,
oats,nothing else,
potato,nothing else,
rice,nothing else,
thickener,,
tomato,nothing else,

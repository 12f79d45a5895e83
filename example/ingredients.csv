Ingredient,Contains,Kind of
almond,nothing else,nuts
apple,nothing else,
bacon,pork,
baked beans,beans; tomato; sugar,
banana,nothing else,
barley,gluten,
batter,flour; egg; milk,
beans,nothing else,
beef,nothing else,
bread,flour,
butter,milk,
cabbage,nothing else,
carrot,nothing else,
cheese,milk,
cheese sauce,white sauce; cheese,
chicken,nothing else,
cod,nothing else,fish
cream,milk,
cucumber,nothing else,
egg,nothing else,
fish,nothing else,
flour,gluten,
gluten,nothing else,
gravy,flour; onion; beef,
haddock,nothing else,fish
ham,pork,
korma sauce,cream; almond; onion; spices,
lamb,nothing else,
leek,nothing else,
lentils,nothing else,
lettuce,nothing else,
mash,potato; butter,
mayonnaise,egg; vegetable oil,
milk,nothing else,
mushroom,nothing else,
nuts,nothing else,
oats,nothing else,
onion,nothing else,
parsley,nothing else,
parsley sauce,white sauce; parsley,
pasta,flour,
pastry,flour; butter,
peas,nothing else,
pepper,nothing else,
pork,nothing else,
potato,nothing else,
prunes,nothing else,
rice,nothing else,
salmon,nothing else,fish
sausage,pork; bread,
soup powder,,
soy sauce,soya; flour,
soya,nothing else,
spices,nothing else,
sugar,nothing else,
tomato,nothing else,
tuna,nothing else,fish
vegetable oil,nothing else,
white sauce,butter; flour; milk,
yogurt,milk,

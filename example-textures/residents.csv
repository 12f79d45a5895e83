Resident,Likes,Dislikes,Avoids,Texture
Ann,Cottage pie,,milk,pureed
Bob,ham,lentils,milk,
Cy,chicken,,nuts,pureed
Di,,,gluten,minced
Ed,Porridge,tomato,,soft
Flo,,,egg,regular

# Reviews

## 2027-01-07, at 4b597fc

**Tried,** on the built program: sides with groups, textures, commas and shared names; 2,500 random
homes against a new model of Most, "Never for" and WITHOUT, with no difference; 100 meetings of random
keys and resizes, with no panic; odd text; 40 residents, and nine dishes of six sides, at 80 by 24; two
meetings at once, a closed terminal, a renamed dish, and files cut short or linked, with no menu lost;
and 500 residents with 1,000 dishes, which printed in 1.3 s at worst.

In both bugs, menu.csv has just the one dish, at week 1 Monday lunch.

### Bug 1: someone who avoids "milk, coconut" is given milk, with no warning

    Ingredient,Contains             Dish,Meals,Ingredients     Resident,Likes,Dislikes,Avoids
    milk,nothing else               Porridge,,oats; milk       Ann,,,"milk, coconut"
    oats,nothing else
    "milk, coconut",nothing else

Ann must avoid two foods, milk and coconut. README.md lets a comma separate them.

- **Right answer:** at least a doubt about Ann and milk. NOTES.md reads this cell as one name, but
  says "Someone who meant both gets only a doubt."
- **What it did:** raised no doubt at all. Page 5 says "Nothing.", and `--print kitchen` has Porridge
  at 1, 1, 1 with `Keep for: Ann` and no CHECK line. Without the row for coconut milk, the same cell
  is refused because coconut isn't listed.

### Bug 2: adding one member to a group silences the CHECK line for the others

    Ingredient,Contains,Kind of        Dish,Meals,Ingredients     Resident,Likes,Dislikes,Avoids
    rice,nothing else,                 Pilau,,rice; ghee          Doris,,,milk
    milk,nothing else,
    milk products,nothing else,
    ghee,nothing else,milk products
    butter,milk,milk products

- **Right answer:** `CHECK for Doris: does "milk products" contain "milk"?` under Pilau, and that
  doubt on page 5. Both appear if butter's row is removed, and there's no butter in Pilau. It still
  holds a food that sounds like milk, and the sheets don't put milk in it. NOTES.md asks for a CHECK
  line about anything in a dish, and says that a doubted group with one avoided member isn't ruled out.
- **What it did:** page 5 says "Nothing.", and Pilau has `Keep for: Doris` and no CHECK line.

### For the owner to decide
Each of these was seen, and could hurt someone. None is counted as a bug.

1. **An avoided or unknown side isn't left off.** Ann avoids flour, which is only in the gravy on the
   side, and has no option. The ticket says that any side that "doesn't suit" is left off, but SPEC.md
   says otherwise. This is the open question in NOTES.md.
2. **The kitchen can be told both to add gravy and to leave it off.** Take `Roast chicken` with gravy
   both on the side and under Pureed. Cy needs it pureed, likes it by name and dislikes onion. She gets
   `PUREED for Cy: make 1, adding gravy` and then `WITHOUT gravy for Cy`. A cook who follows the second
   line may leave out what makes it safe to swallow.
3. **A group that's made with Contains gives no warning.** With `almond,nuts` under Contains, a cake
   that lists nuts is kept for someone who avoids almond. README.md says so, but the program doesn't.
4. **Some close names raise no doubt.** There's none for "sesame oil" if someone avoids "sesame
   seeds", "soy sauce" for "soya", "milk" for "cow's milk", or "nuts" for "peanuts", each listed as plain.
5. **A dish that shares an ingredient's name can spread its sides.** Take `Chicken` made of `chicken;
   stuffing; peas`, with peas on the side and chicken in the stuffing. Someone who dislikes just peas
   loses the dish. Page 5 does ask about the shared name.
6. **Names with commas run together in the kitchen.** Residents "James, Lee" and "Ann, James" print as
   `Never for: James, Lee, Ann, James`, which seems to name a third, "Lee, Ann".
7. **A residents.csv that's cut short at the end of a row is taken as whole.** In the example, `p`
   then printed for 8 residents and not 10, without Ivor and Joyce under "Never for". The screen
   didn't say that anyone had gone.
8. **A menu.csv that's a link can't be saved,** even within the folder. Each change is refused with
   "access is denied. Press r to reload." A link that leaves the folder is refused at the start.

# Reviews

## 2027-01-07, at 4b597fc

**Tried,** on the built program: sides with groups, textures, commas and shared names; 2,500 random
homes against a new model of Most, "Never for" and WITHOUT, with no difference; 100 meetings of random
keys and resizes, with no panic; odd text; 40 residents, and nine dishes of six sides, at 80 by 24; two
meetings at once, a closed terminal, a renamed dish, and files cut short or linked, with no menu lost;
and 500 residents with 1,000 dishes, which printed in 1.3 s at worst.

In both bugs, menu.csv has just the one dish, at week 1 Monday lunch.

### Bug 1: someone who avoids "milk, coconut" is given milk, with no warning

    Ingredient,Contains             Dish,Meals,Ingredients     Resident,Likes,Dislikes,Avoids
    milk,nothing else               Porridge,,oats; milk       Ann,,,"milk, coconut"
    oats,nothing else
    "milk, coconut",nothing else

Ann must avoid two foods, milk and coconut. README.md lets a comma separate them.

- **Right answer:** at least a doubt about Ann and milk. NOTES.md reads this cell as one name, but
  says "Someone who meant both gets only a doubt."
- **What it did:** raised no doubt at all. Page 5 says "Nothing.", and `--print kitchen` has Porridge
  at 1, 1, 1 with `Keep for: Ann` and no CHECK line. Without the row for coconut milk, the same cell
  is refused because coconut isn't listed.

### Bug 2: adding one member to a group silences the CHECK line for the others

    Ingredient,Contains,Kind of        Dish,Meals,Ingredients     Resident,Likes,Dislikes,Avoids
    rice,nothing else,                 Pilau,,rice; ghee          Doris,,,milk
    milk,nothing else,
    milk products,nothing else,
    ghee,nothing else,milk products
    butter,milk,milk products

- **Right answer:** `CHECK for Doris: does "milk products" contain "milk"?` under Pilau, and that
  doubt on page 5. Both appear if butter's row is removed, and there's no butter in Pilau. It still
  holds a food that sounds like milk, and the sheets don't put milk in it. NOTES.md asks for a CHECK
  line about anything in a dish, and says that a doubted group with one avoided member isn't ruled out.
- **What it did:** page 5 says "Nothing.", and Pilau has `Keep for: Doris` and no CHECK line.

### For the owner to decide
Each of these was seen, and could hurt someone. None is counted as a bug.

1. **An avoided or unknown side isn't left off.** Ann avoids flour, which is only in the gravy on the
   side, and has no option. The ticket says that any side that "doesn't suit" is left off, but SPEC.md
   says otherwise. This is the open question in NOTES.md.
2. **The kitchen can be told both to add gravy and to leave it off.** Take `Roast chicken` with gravy
   both on the side and under Pureed. Cy needs it pureed, likes it by name and dislikes onion. She gets
   `PUREED for Cy: make 1, adding gravy` and then `WITHOUT gravy for Cy`. A cook who follows the second
   line may leave out what makes it safe to swallow.
3. **A group that's made with Contains gives no warning.** With `almond,nuts` under Contains, a cake
   that lists nuts is kept for someone who avoids almond. README.md says so, but the program doesn't.
4. **Some close names raise no doubt.** There's none for "sesame oil" if someone avoids "sesame
   seeds", "soy sauce" for "soya", "milk" for "cow's milk", or "nuts" for "peanuts", each listed as plain.
5. **A dish that shares an ingredient's name can spread its sides.** Take `Chicken` made of `chicken;
   stuffing; peas`, with peas on the side and chicken in the stuffing. Someone who dislikes just peas
   loses the dish. Page 5 does ask about the shared name.
6. **Names with commas run together in the kitchen.** Residents "James, Lee" and "Ann, James" print as
   `Never for: James, Lee, Ann, James`, which seems to name a third, "Lee, Ann".
7. **A residents.csv that's cut short at the end of a row is taken as whole.** In the example, `p`
   then printed for 8 residents and not 10, without Ivor and Joyce under "Never for". The screen
   didn't say that anyone had gone.
8. **A menu.csv that's a link can't be saved,** even within the folder. Each change is refused with
   "access is denied. Press r to reload." A link that leaves the folder is refused at the start.

## 2027-01-07, again, at 048790b

The code is as it was for the review above, so its two bugs are still there.

**Tried,** on the built program: one dish inside another; renaming a dish that someone dislikes; 100
meetings of typed-ahead adds, replacements, pastes, fills, undos and reloads, with odd dish names and
sheets that changed, against a new model of menu.csv, with no difference; four signals over a stale
menu.csv, Ctrl-Z, pasted text, going back to a kept menu, a folder that's moved or replaced, and a
printed/ that can't be written, with no menu lost; stray quotes, other encodings and line endings,
invisible characters and repeated headings; 30 long names at 80 by 24; and groups of up to 1,000.

### Bug 1: a dish with a comma in its name hides an avoided food when it's in another dish

    Ingredient,Contains      Dish,Meals,Ingredients                 Resident,Likes,Dislikes,Avoids
    rice,nothing else        "Rice, peas",,rice; peas; coconut      Ann,,,coconut
    peas,nothing else        Jerk chicken,,"chicken; Rice, peas"
    coconut,nothing else
    chicken,nothing else

Serve both dishes at week 1 Monday lunch, and run `--print kitchen`.

- **Right answer:** `Never for: Ann` under both, by SPEC.md and rule 1. NOTES.md says that a cell whose
  commas could be part of a listed name is read both ways, with a dish as its example, and that what
  an inner dish lists counts for "Never for". Call it "Rice and peas" in both rows, and she is named.
- **What it did:** "Rice, peas" is never for Ann, but Jerk chicken has 1, 1, 1 and `Keep for: Ann`.
  There's no CHECK line and no doubt. An unknown food is hidden too: put `stock cube` in place of the
  dish's coconut, and "Rice, peas" is FOR NOBODY while Jerk chicken is still kept for Ann. This was
  seen only when each piece of the name is a listed ingredient. "Potato, mashed" came out as unknown.

### Bug 2: renaming a dish on the menu drops a dislike of it, and page 5 doesn't say so

    Ingredient,Contains      Dish,Meals,Ingredients      Resident,Likes,Dislikes,Avoids
    lamb,nothing else        Lamb hotpot,,lamb           Ann,,Hotpot,
    rice,nothing else        Risotto,,rice

Hotpot has just been renamed in dishes.csv, and menu.csv still has Hotpot and Risotto at week 1 Monday
lunch. Press Down and then Enter three times, which replaces Hotpot with Lamb hotpot. Then press `5`.

- **Right answer:** `Ann likes or dislikes "hotpot", but no ingredient or dish has that name.` It's the
  only sign that the lunch's new "ok" rests on a dish that she dislikes. Pressing `r` shows just that
  line, though no file has changed since the program saved it.
- **What it did:** said nothing of Ann's dislike, before the replacement or after. Page 5 has only
  `Hotpot suits nobody: it's on the menu, but not in dishes.csv.`, though it's no longer on the menu.
  After `r` and `u`, Hotpot is back on the menu, and then page 5 doesn't have that line.

### For the owner to decide
Each of these was seen, and could hurt or hold up someone. None is counted as a bug.

1. **The printed sheets go out of date with no sign.** In the example, press `p`, add Toast to the first
   breakfast, and quit. printed/kitchen.txt is still the old one, so it has no "Never for" under Toast
   there. Quitting says nothing, and the pages have no date.
2. **A name that sounds like something that holds an avoided food raises no doubt.** With `cheese,milk`,
   and "grated cheese" listed as plain, Cheese pie is kept for someone who avoids milk. Likewise "nuts"
   rules a dish out for someone who avoids almond, but a plain "chopped nuts" isn't even asked about.
3. **"chocolate (not nut-free)", listed as plain, raises no doubt** for someone who avoids nuts. Nor does
   "yoghurt" for "yogurt", or "bay leaf" for "bay leaves".
4. **Avoiding a mixture doesn't avoid its parts.** With `dairy,milk; cheese` under Contains, porridge with
   milk is kept for someone who avoids dairy, with no doubt. README.md's warning shows only the reverse.
5. **A side with a comma in its name can take the main food with it.** Take `chicken; potato; gravy,
   chicken` with `gravy, chicken` on the side, where "gravy, chicken", gravy and chicken all have rows.
   It's read both ways, so Roast chicken is an option for Ann, who dislikes chicken, with `WITHOUT
   chicken for Ann`. Page 5 says "Nothing."
6. **A choice in a texture may not get made.** If Cy alone needs pureed food and has two options, one says
   `PUREED for Cy: make 0`. So does a dish that's FOR NOBODY. Least and Most aren't given by texture.
7. **A large group whose Contains are left blank is slow to load.** Each dish has a stock that names the
   group. With 150 members and 300 dishes, `--print kitchen` took 4 s. With 300 and 1,000 it took 57 s,
   against 0.6 s once the members say "nothing else".

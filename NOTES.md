# Notes

## Rules that must always hold
1. A dish with something that I must avoid, even deep in its sauce, is never counted as my option,
   whatever commas are in its parts' names.
2. A dish with an ingredient that nobody can vouch for is never counted as anyone's option.
3. If I'm left with one option or none, the screen says so. One dish listed twice isn't a choice.
4. If my only option keeps coming round, it's noticed, even from the last week into the first.
5. The replacement at the top leaves the fewest of us with nothing, and really helps whom it names.
6. The kitchen counts each of us once, for a dish that we can have, or names us as having none.
7. The menu that we agreed is never lost or silently written over.
8. A dish that names a group is never my option if I must avoid any member of it, or anything in
   one.
9. If the program doubts that a dish is free of something that I avoid, the kitchen's sheet names me
   under it every time it's served.
10. A dish is never my option unless it can be made in my texture, with nothing added that I must
    avoid or that nobody can vouch for.
11. If I need a texture, the kitchen's sheet names me under every dish that's served: on my
    texture's line or under "Never for", and never both.
12. If a side is left off one of my options, the kitchen's sheet names me on that side's line every
    time the dish is served.
13. The kitchen is never told both to add something for me and to leave it off.
14. Page 5 says just what it would after a fresh start with the same sheets and menu.

## Other rules
These are the ones that neither SPEC.md nor README.md gives.

### Reading the sheets
- A sheet is refused, with its line, for a missing or extra column, a short row, a row with more cells
  than the first, a name that's listed twice, or a Texture that isn't one of the four. So is an
  ingredient that contains itself or is a kind of itself, at any depth. Only Contains counts toward
  containing itself, so `brittle,nuts; flour,nuts` is fine.
- A cell with nothing but separators is blank. In "yes; gravy", the "yes" is an unknown addition.
- Semicolons and line breaks always separate names. An ingredient whose own name has one is refused,
  and a dish whose name has one is read as two names when it's copied into a cell.
- A listed name with commas is read as just one name only where it fills a cell or stands between
  semicolons. In a longer list, as "stock, chicken" is in "stock, chicken, rice", or if all its pieces
  are listed, it's read both ways. So avoiding "Ham, egg and chips, milk" is refused until a semicolon
  is used.
- A dish's name is a listed one in another dish's texture cells too. It isn't under "Kind of", or in
  the dish's own row, unless an ingredient has that name.

### What's in a dish
- A dish and an ingredient with one name raise a doubt if their rows disagree, and the dish is unknown
  if the ingredient is. A dish that lists nothing, or only its own name, adds nothing to its namesake.
- A dish that's called by a group's name stands for every member, and puts all that it lists in each,
  even its sides. So `Fish,,cod; batter` is never for someone who avoids salmon, and salmon holds cod
  and batter. A doubt says so, until the dish is renamed.
- Groups and sauces count for likes, dislikes and unknown ingredients, as they do for avoiding. One
  unknown member makes a dish that names the group unknown, but not a dish of another member. A group
  whose Contains is blank makes all its members unknown.
- What a dish lists counts for "Never for" in another dish that names it, even where it's unknown.
- A disliked side is left off even for someone who likes that side, or the dish by name. One that's
  only inside an addition, or in a group that's added, is still left off. Nothing is left off a dish
  where it's an addition.
- If a dish's namesake lists one of its sides, that's the same side, and can be left off. Whatever
  else that row lists stays in.
- A dish that's on the menu but not in dishes.csv stays there, and suits nobody.

### Doubts
- Accents are ignored when a name is compared with an avoided food. "egg-free" doesn't sound like
  egg, though "egg, free range" does.
- A group isn't doubted if it holds the avoided food itself, or has it as a member at any depth. What
  its members contain, or are also kinds of, doesn't answer the doubt, even if all do.
- Page 5 leaves someone out of such a doubt only if they come into it by a group, and avoid the
  doubted food or something that it holds. It isn't enough that the food is unknown, or is a group
  with one avoided member.
- A piece of an avoided name, such as the milk in "milk, coconut", isn't asked about if the cell names
  that very piece too. Naming its group isn't enough. Page 5 asks once for each resident and piece,
  and quotes the first of their names that has it.
- Page 5 names the dish, the texture and the ingredient for each unknown addition, even if nobody
  needs that texture.
- The doubts about dishes that are only on the menu come last of their kind, in the menu's order.
- A dish has one CHECK line for each pair of foods that sound alike, about its name or anything in it
  or added to it, even a food that has no row. Then it has one for each piece, in the order that
  residents.csv first raises them. Either may name someone for whom the dish isn't an option.

### The screen
- An empty sitting leaves everyone with no option, and counts that way in a resident's totals.
- Ratings go from none to same again, one option and a choice. Tied replacements go by how many like
  the dish, then how many it suits, then which is served least. Each gives the numbers hurt and helped.
- An open sitting says if a dish can't be made in a resident's texture, even when they avoid it too.
  It blames an addition only for a food that isn't in the dish already, and never blames a dislike on
  a side. It names the sides that are left off in the cell's order.
- The panel under the ranking, the residents or the dishes starts at its first page for each row.

### The papers
- Make is a forecast of one portion for each resident, and Least and Most are the fewest and the most
  that could be asked for. All three cover every texture. The forecast gives a resident a dish that
  they like if there is one, and otherwise the option that has the fewest portions so far.
- After "Never for" come the lines for soft, minced and pureed, then the WITHOUT lines, and then the
  CHECK lines. Residents are in their sheet's order, and additions and sides are in their cell's. A
  line that would name nobody is left out.
- A texture's line names even those who dislike the dish. A dish that's "FOR NOBODY" still has its
  texture lines, with "make 0", and its marks on the wall.
- The wall menus name no resident, and star a dish whose own ingredients aren't all known. A page with
  texture marks has a key.

### Saving, reloading and printing
- A change that can't be saved isn't made. That includes when menu.csv has changed on disk since it
  was read.
- It's `r`, `p` or quitting that puts back a missing menu.csv, and says so. To start again from an
  empty menu, remove the file while the program isn't running.
- A kept menu gets the first number that's free, and no copy is ever removed. The program says when it
  keeps one. If it can't, `r` doesn't reload, and the end of a meeting exits with 1.
- A failed reload keeps what was on the screen. One that finds a change in dishes.csv, or a different
  menu, forgets the undo history and the copied sitting.
- `p` reloads the sheets first, and prints nothing if they can't be read, or if the menu on disk isn't
  the one on the screen. If it fails partway, it says so, and menus.txt may be newer than kitchen.txt.
  `--print` prints whatever menu.csv holds, even nothing.
- Quitting exits with 0, Ctrl-C with 130, a bad command line with 2, and any other failure with 1.

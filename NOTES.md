# Notes

## Open questions
None.

## Rules that must always hold
1. A dish with something that I must avoid, even deep in its sauce, is never counted as my option,
   whatever commas are in its parts' names.
2. A dish with an ingredient that nobody can vouch for is never counted as anyone's option.
3. If I'm left with one option or none, the screen says so. One dish listed twice isn't a choice.
4. If my only option keeps coming round, it's noticed, even from the last week into the first.
5. The replacement at the top leaves the fewest of us with nothing, and really helps whom it names.
6. The kitchen counts each of us once, for a dish that we can have, or names us as having none.
7. The menu that we agreed is never lost or silently written over.
8. A dish that names a group is never my option if I must avoid any member of it, or anything in
   one.
9. If the program doubts that a dish is free of something that I avoid, the kitchen's sheet names me
   under it every time it's served.
10. A dish is never my option unless it can be made in my texture, with nothing added that I must
    avoid or that nobody can vouch for.
11. If I need a texture, the kitchen's sheet names me under every dish that's served: on my
    texture's line or under "Never for", and never both.
12. If a side is left off one of my options, the kitchen's sheet names me on that side's line every
    time the dish is served.
13. The kitchen is never told both to add something for me and to leave it off.
14. Page 5 says just what it would after a fresh start with the same sheets and menu.

## Other rules
- The sittings are breakfast, lunch and supper, with one course each.
- A repeat is the same dish as someone's only option at two sittings that are seven days apart or
  less, at any meal. So "omelette every Friday" counts, and so does daily porridge.
- A real choice is two dishes that a resident can eat and doesn't dislike.
- A dish with an unknown ingredient is an option for nobody, even a resident who avoids nothing.
- The dish `Rice,,rice; butter` puts butter in everything with rice, until it's renamed "Buttered
  rice", and a doubt is raised since the rows disagree. If the ingredient is unknown, so is the
  dish. A dish that lists no ingredients, or only its own name, adds nothing to its namesake.
- A dish that's called by a group's name stands for every member. `Fish,,cod; batter` is never for
  someone who avoids salmon, and salmon holds cod and batter too. A doubt says so, until the dish is
  renamed.
- A group that's named counts as its members for likes, dislikes and unknown ingredients too. One
  unknown member makes a dish that names the group unknown, but not a dish of another member.
- A member of a group whose Contains is blank is unknown. If a group's Contains lists some of its
  members, every member holds those.
- A dish that's named among another's ingredients is unknown there, unless it's also in
  ingredients.csv. What it lists still counts against the other, for "Never for".
- A dislike reaches into sauces, as an avoided food does. Liking a dish by name outweighs disliking
  one of its ingredients, but never an avoided or unknown one.
- A side is left off for someone who dislikes it or anything in it, at any depth or by a group. That
  goes even if they like the side, or the dish by name, or the same food is in the rest of the dish.
  Their likes and dislikes are then judged on the rest, the other sides and their texture's additions.
- Nothing is left off a dish where it's an ingredient of another food, or an addition.
- A side that the dish's cell for a resident's texture names too isn't left off for them, so a dislike
  of it counts against the dish. A side that's only inside an addition, or in its group, is left off.
- If a dish shares its name with an ingredient whose row lists one of its sides, that's the same side,
  and can be left off. Whatever else that row lists stays in. A dish that's called by a group's name
  puts its sides in every member, so leaving them off doesn't help until it's renamed.
- A resident's texture is regular, soft, minced or pureed, and no texture stands in for another.
  Every dish can be made regular. It can be made in another texture if its cell says "yes", or lists
  additions that are all known, at any depth. A cell with nothing but separators is blank, and in
  "yes; gravy" the "yes" is an unknown addition.
- Additions count as a dish's ingredients for residents of that texture alone: for avoiding, groups,
  likes, dislikes and CHECK lines. They never reach another dish that has this one as an ingredient,
  and don't make up for a dish that lists no ingredients.
- Page 5 names the dish, the texture and the ingredient for each unknown addition, even if nobody
  needs that texture.
- An open sitting says if a dish can't be made in a resident's texture, even when they avoid it too.
  It blames an addition only for a food that isn't in the dish already, and never blames a dislike on
  a side. It names the sides that are left off an option in the cell's order.
- An empty sitting leaves everyone with no option, and counts that way in a resident's totals.
- Each sitting on the grid shows only its worst case: none, then same again, then one option.
- A replacement helps someone who moves up that order, and hurts someone who moves down it.
- Tied replacements go by how many like the dish, then how many it suits, then which is served
  least.
- A kitchen count is a forecast of one portion for each resident, beside the fewest and the most
  that could be asked for. It gives a resident a dish that they like if there is one, and otherwise
  the option that has the fewest portions so far.
- A dish's Make, Least and Most cover all textures. "Never for" names those who avoid the dish,
  something in it or something that's added for their texture, and those whose texture it can't be
  made in.
- Then comes a line for each of soft, minced and pureed. It names everyone of that texture who isn't
  under "Never for", in the sheet's order, even if they dislike the dish. It has their share of the
  forecast, and the additions in the cell's order. If it would name nobody, there's no line.
- A dish that's "FOR NOBODY" still has its texture lines, with "make 0", and its marks on the wall, if
  its cell allows the texture and the additions are known.
- After the texture lines, and before any CHECK line, comes a WITHOUT line for each side, in the
  cell's order. It names everyone who has the dish as an option with that side left off, in the
  sheet's order, whichever dish they're forecast to take. If that's nobody, there's no line.
- The wall menus name no resident, and star a dish whose own ingredients aren't all known. They mark
  the textures that a dish can be made in, as in `Mash (S M P)`, and a page with marks has a key.
- A sheet is refused, with its line, for a missing or extra column, a short row, a row with more
  cells than the first, a name that's listed twice, an ingredient that contains itself, or a Texture
  that isn't one of the four. A failed reload keeps what was on the screen.
- It's also refused for a group with no row of its own, or an ingredient that's a kind of itself at
  any depth. Only Contains counts toward containing itself, so `brittle,nuts; flour,nuts` is fine.
- It's also refused if "On the side" names anything but the row's own Ingredients, or all of them. A
  cell with nothing but separators is blank.
- If the commas in a cell could be part of a listed name, as "stock, chicken" is in "stock, chicken,
  rice", the cell is read both ways. So avoiding "Ham, egg and chips, milk" is refused until a
  semicolon is used.
- A dish's name is a listed one in another dish's Ingredients and texture cells, in an ingredient's
  Contains and in a resident's cells. It isn't under "Kind of", or in the dish's own row, unless an
  ingredient has that name too.
- A listed name such as "milk, coconut" that fills a cell or stands between semicolons is one name,
  unless "milk" and "coconut" are both listed too.
- Under Avoids, each listed piece of such a name raises a doubt, unless the cell names that very piece
  too. Naming its group isn't enough. Page 5 asks once for each resident and piece, and quotes the
  first of their names that has it.
- After a dish's other CHECK lines comes one for each such piece, in the order that residents.csv first
  raises them. It names those whom avoiding the piece would put under "Never for", and who aren't
  there already, in the sheet's order, even if the dish isn't their option.
- Semicolons and line breaks always separate names. An ingredient whose own name has one is refused,
  and a dish whose name has one is read as two names when it's copied into a cell.
- A name that sounds like an avoided food, as "peanut oil" does like "peanuts", is raised as a doubt
  if the sheets don't link them. It doesn't rule the dish out. Accents are ignored for this, and
  "egg-free" doesn't sound like egg, though "egg, free range" does.
- There's no such doubt about a group that holds the avoided food itself, or has it as a member at any
  depth. What a member contains, or is also a kind of, doesn't answer it, even if all do.
- In such a doubt, someone who avoids a group counts as avoiding each member, at any depth, unless
  the sheets already rule the doubted food out for them.
- Page 5 leaves someone out of such a doubt only if they come into it by a group, and avoid the
  doubted food or something that it holds. A food that's just unknown doesn't count as ruled out, and
  nor does a doubted group with one avoided member.
- Under a dish, the kitchen has one CHECK line for each such pair of foods, about the dish's name or
  anything in it or added to it, even a food that has no row. It names those who avoid the second
  food and would be given the first, in the sheet's order, except those under "Never for". If that
  leaves nobody, there's no line. A side counts as given, even to someone for whom it's left off.
- Each replacement gives the numbers hurt and helped. The panel under the ranking, the residents or
  the dishes has further pages if it needs them, and starts at the first for each row.
- A dish that's on the menu but no longer in dishes.csv stays there, and suits nobody. Its name isn't
  a listed one, so page 5 reports a like or dislike of it. The doubts about such dishes come after the
  others of their kind, in the menu's order, and follow each change or undo.
- A change that can't be saved isn't made. That includes when menu.csv has changed on disk since it
  was read.
- The program keeps no record between runs, so a menu.csv that's changed between meetings is taken
  as agreed.
- If menu.csv goes missing during a meeting, then `r`, `p` or quitting puts it back and says so. To
  start again from an empty menu, remove it while the program isn't running.
- Printing with `p` reloads the sheets first, and prints nothing if they can't be read, if the menu
  on disk isn't the one on the screen, or if the menu is empty. `--print` prints whatever
  menu.csv holds, even nothing.
- If `p` fails partway, it says so, and menus.txt may be newer than kitchen.txt.
- Before `r` takes in a different menu, it saves the one on the screen as menu-kept-N.csv, with the
  first number that's free. If that can't be saved, it doesn't reload. No copy is ever removed.
- However a meeting ends, the menu on the screen is kept in the same way if menu.csv no longer holds
  it or can't be read, unless it's empty. The program says so, and exits with 1 if it couldn't.
- A reload that finds a change in dishes.csv, or a different menu, forgets the undo history and the
  copied sitting.
- Quitting exits with 0, Ctrl-C with 130, a bad command line with 2, and any other failure with 1.

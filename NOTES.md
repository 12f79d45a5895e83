# Notes

## Open questions
SPEC.md is a short brief. These were decided without the owner.

- **How soon is a repeat?** The same dish as someone's only option at two sittings that are seven
  days apart or less, at any meal. So "omelette every Friday" counts, and so does daily porridge.
- **Is a disliked dish a choice?** No. A real choice is two dishes that a resident can eat and
  doesn't dislike.
- **When is an ingredient unknown?** Whenever the home hasn't said what's in it. A name that isn't
  on the ingredient list could be a sauce, so it's never taken to be plain. Such a dish is an option
  for nobody, even a resident who avoids nothing.
- **Are a dish and an ingredient with one name the same food?** Yes, since that's the safe reading.
  Each holds all that either row lists, and a doubt is raised if the rows disagree. So the dish
  `Rice,,rice; butter` puts butter in everything with rice, until it's renamed "Buttered rice". If
  the ingredient is unknown, so is the dish. A dish with no ingredients adds nothing to its
  namesake.
- **Should a group rule out someone who avoids one of its members?** It doesn't. With `almond,nuts`
  and `nuts,nothing else`, as in example/, a cake that lists just "nuts" is an option for someone
  who avoids almond, and no doubt is raised. The alternative is to count a group as all of its
  members, but the sheets write `almond,nuts` just as they write `butter,milk`, so that needs a new
  column.
- **Is "milk, coconut" one name or two?** If it's listed, and fills the cell or stands between
  semicolons, it's one name unless "milk" and "coconut" are both listed too. So someone who meant
  both gets no milk in the dish, only a doubt. Among other commas its pieces always count, so
  avoiding "Ham, egg and chips, milk" is refused until a semicolon is used. The alternative is to
  allow no commas in names.
- **Should a doubt reach the kitchen?** A dish with "peanut oil" that's listed as plain is counted
  for someone who avoids peanuts. The doubt is on page 5, but not in kitchen.txt. The alternative is
  to print it there, or to count the dish as unknown until the doubt is settled.
- **What if a spreadsheet saves a stale menu.csv after the meeting?** The program keeps no record
  between runs, so the next run takes that file as agreed, or starts empty if it's gone. The
  alternative is to leave a copy at the end of every meeting.
- **Which sittings are there?** Breakfast, lunch and supper, with one course each.
- **What's a kitchen count, when nobody has ordered yet?** A forecast of one portion for each
  resident, beside the fewest and the most that could be asked for.

## Rules that must always hold
1. A dish with something that I must avoid, even deep in its sauce, is never counted as my option.
2. A dish with an ingredient that nobody can vouch for is never counted as anyone's option.
3. If I'm left with one option or none, the screen says so. One dish listed twice isn't a choice.
4. If my only option keeps coming round, it's noticed, even from the last week into the first.
5. The replacement at the top leaves the fewest of us with nothing, and really helps whom it names.
6. The kitchen counts each of us once, for a dish that we can have, or names us as having none.
7. The menu that we agreed is never lost or silently written over.

## Other rules
- A dish that's named among another's ingredients is unknown there, unless it's also in
  ingredients.csv. What it lists still counts against the other, for "Never for".
- A dislike reaches into sauces, as an avoided food does. Liking a dish by name outweighs disliking
  one of its ingredients, but never an avoided or unknown one.
- An empty sitting leaves everyone with no option, and counts that way in a resident's totals.
- Each sitting on the grid shows only its worst case: none, then same again, then one option.
- A replacement helps someone who moves up that order, and hurts someone who moves down it.
- Tied replacements go by how many like the dish, then how many it suits, then which is served
  least.
- The kitchen's forecast gives a resident a dish that they like if there is one, and otherwise the
  option that has the fewest portions so far.
- The wall menus name no resident, and star a dish whose ingredients aren't all known.
- A sheet is refused, with its line, for a missing or extra column, a short row, a row with more
  cells than the first, a name that's listed twice, or an ingredient that contains itself. A failed
  reload keeps what was on the screen.
- If the commas in a cell could be part of a listed name, as "stock, chicken" is in "stock, chicken,
  rice", the cell is read both ways, except as the question on "milk, coconut" says.
- Semicolons and line breaks always separate names. An ingredient whose own name has one is refused,
  and a dish whose name has one is read as two names when it's copied into a cell.
- A name that sounds like an avoided food, as "peanut oil" does like "peanuts", is raised as a doubt
  if the sheets don't link them. It doesn't rule the dish out. Accents are ignored for this, and
  "egg-free" doesn't sound like egg, though "egg, free range" does.
- A dish that's on the menu but no longer in dishes.csv stays there, and suits nobody.
- A change that can't be saved isn't made. That includes when menu.csv has changed on disk since it
  was read.
- If menu.csv goes missing during a meeting, then `r`, `p` or quitting puts it back and says so. To
  start again from an empty menu, remove it while the program isn't running.
- Printing with `p` reloads the sheets first, and prints nothing if they can't be read, if the menu
  on disk isn't the one on the screen, or if the menu is empty. `--print` prints whatever
  menu.csv holds, even nothing.
- If `p` fails partway, it says so, and menus.txt may be newer than kitchen.txt.
- Before `r` takes in a different menu, it saves the one on the screen as menu-kept-N.csv, with the
  first number that's free. If that can't be saved, it doesn't reload. No copy is ever removed.
- However a meeting ends, the menu on the screen is kept in the same way if menu.csv no longer holds
  it or can't be read, unless it's empty. The program says so, and exits with 1 if it couldn't.
- A reload that finds a change in dishes.csv, or a different menu, forgets the undo history and the
  copied sitting.
- Quitting exits with 0, Ctrl-C with 130, a bad command line with 2, and any other failure with 1.

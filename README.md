# Care Home Menu Cycle

This terminal program helps a care home's cook to plan a four-week menu, at a meeting with the
residents and their relatives. It reads the home's dishes and each resident's likes, dislikes and
foods to avoid. It then shows who is left with one option or none at each sitting, and whose only
option keeps repeating. It ranks replacement dishes by whom they would help, and it prints menus for
the wall and counts for the kitchen.

                      Mon      Tue      Wed      Thu      Fri      Sat      Sun
    Week 2 Breakfast  ok       ok       ok       ok       ok       ok       ok
           Lunch      ok       ok       3 none   ok       3 same   1 same   ok
           Supper     1 same   ok       ok       ok       1 same   ok       1 same
    ╭ Week 2 Wednesday lunch ───────────────────────────────────────────────────╮
    │ Chicken casserole · Macaroni cheese · Cod in parsley sauce                │
    │ No option   Beryl, Doris, Ivor                                            │
    │ One option  Edna, Hilda, Joyce (Macaroni cheese)                          │

A sitting is one day's breakfast, lunch or supper, and has one course. A dish is a resident's *option*
if they can eat it and don't dislike it, and two options make a *choice*. Each sitting on the grid
shows its worst case. "3 none" means that three residents have no option. "3 same" means that three
have one option, which is also their only one at another sitting within seven days. "3 one" means that
three have one option, and "ok" means that everyone has a choice.

The rules that decide who can have a dish are [proved](#whats-proved). Reading the sheets, drawing the
screen and laying out the papers are [only tested](#whats-only-tested).

## Trying it

Build the program, and open a copy of the example home. The terminal should be 80 by 24 or larger.

    stet build
    cp -r example tmp/home
    tmp/main tmp/home

The top line says `57 of 84 sittings ok`. These keys mend one of the others, and print the result.

1. Press `n` to go to the next sitting that leaves someone short. At week 1 Monday lunch, Beryl, Doris,
   Edna and Ivor have only the omelette again.
2. Press Enter to open the sitting, which says why they can't have the other dishes.
3. Press Down to reach Fish pie, and Enter to rank its replacements. Lentil dal comes first, and helps
   all four.
4. Press Enter to put it in. The change is saved, and the top line says `58 of 84 sittings ok`.
5. Press `p` to print, and `q` to quit.

The wall menus are now in tmp/home/printed/menus.txt, and the kitchen's counts are in
tmp/home/printed/kitchen.txt. You can also send either to standard output, without opening the screen.

    tmp/main tmp/home --print menus
    tmp/main tmp/home --print kitchen

## The keys

| Key | What it does |
|-|-|
| arrows, `n` | Move, or go to the next sitting that leaves someone short |
| Enter | Open a sitting. On one of its dishes, rank the replacements |
| `a`, `x` | Add a dish, or remove one from an open sitting |
| `c`, `v`, `f` | Copy a sitting, paste it, or fill every empty sitting of its meal from it |
| Tab, Shift-Tab | Turn the pages of the panel under the ranking, the residents or the dishes |
| `1` to `5` | The grid, the full menu, the residents, the dishes, and doubts about the sheets |
| `u`, `r` | Undo, or read the sheets again after editing them |
| `p` | Write printed/menus.txt and printed/kitchen.txt in the home's folder |
| `?`, Esc, `q` | Help, back, quit |

Each change is saved in the folder's menu.csv as it's made. If that file goes missing during a
meeting, it's put back. If something else writes over it, `r` or quitting keeps the menu that was on
the screen in a new file, such as menu-kept-1.csv. Rename that to menu.csv to go back to it.

**Don't leave menu.csv open in a spreadsheet.** If that saves its old copy after the meeting has
ended, the program can't tell, and takes the old menu as agreed.

## Limits

- The papers in printed/ go out of date, with no sign, if the menu changes after `p`. Print again
  after the last change.
- Avoiding a mixture doesn't avoid its parts. If dairy only contains milk, someone who avoids dairy is
  still given milk. Make milk a "Kind of" dairy instead.
- The doubts miss some close names, such as "sesame oil" for "sesame seeds", or "yoghurt" for "yogurt".
- A texture's line on the kitchen's sheet can say "make 0" for a dish that's someone's option, since
  it counts only those who are forecast to take that dish.
- A residents.csv that has lost its last rows is taken as whole.
- A menu.csv that's a link can't be saved.

## The home's sheets

Keep three sheets in one folder, saved as "CSV UTF-8". example/ has a set to start from. Separate the
names in a cell with semicolons, commas or line breaks. Case doesn't matter. If a name has a comma in
it, or belongs to both a dish and an ingredient, see the [fine points](#fine-points-of-names-and-commas).

| File | Columns | A row |
|-|-|-|
| ingredients.csv | Ingredient, Contains, and optionally Kind of | `white sauce,butter; flour; milk,` |
| dishes.csv | Dish, Meals, Ingredients, and optionally Soft, Minced, Pureed, On the side | `Fish pie,lunch; supper,haddock; mash; peas,yes,no,cream,peas` |
| residents.csv | Resident, Likes, Dislikes, Avoids, and optionally Texture | `Doris,chicken,prunes,milk,soft` |

- **List every ingredient.** A plain one says so: `milk,nothing else`. One that's missing, or whose
  Contains is blank, is unknown, and a dish that has it suits nobody.
- **The program knows only what the sheets say.** For a mixture, list all that it may hold. If a
  name sounds like a food that someone avoids, page 5 asks about it, and so does the kitchen's sheet
  under each dish that has it: `CHECK for Ann: does "peanut oil" contain "peanuts"?`. That doesn't
  rule the dish out. Someone who avoids a group is asked about for each of its members too. If the
  name is a group's, as "milk products" is, what a member contains doesn't answer the question.
- **"Kind of" names an ingredient's groups,** as in `almond,nothing else,nuts`, and may be blank. A
  group needs its own row, and may belong to other groups. Avoiding nuts then rules out almond. A
  dish or a sauce that lists "nuts" counts as having every kind, but almond isn't walnut.
- **Only "Kind of" makes a group.** With just `almond,nuts` under Contains, a cake that lists "nuts"
  is still an option for someone who avoids almond, and nothing warns of it.
- Likes, dislikes and foods to avoid can name ingredients or whole dishes. A food to avoid that
  isn't listed is refused, since a misspelling would match nothing.
- In a text editor, put quotes round a cell that has commas.
- A dish whose Meals is blank is suggested for any meal.

## Textures

A resident's Texture is regular, soft, minced or pureed, and a blank means regular. A dish is their
option only if it can be made in that very texture. example-textures/ is a small home that has them,
with its first Monday planned.

| A dish's Soft, Minced or Pureed cell | What it means |
|-|-|
| blank, `no`, or no such column | It can't be made that way |
| `yes` | It can, with nothing added |
| `gravy; cream` | It can, by adding these |

Additions count as ingredients for residents of that texture alone. If one is unknown, the dish
can't be made that way, and page 5 says so. Page 3 shows a resident's texture, and page 4 a dish's.
The wall menus mark them, as in `Roast chicken (S M P)`. The kitchen's sheet has a line for each,
whose portions are part of the dish's Make:

      Make Least  Most
         2     0     4  Roast chicken
                          Never for: Ann, Di
                          SOFT for Ed: make 0
                          PUREED for Cy: make 1, adding gravy, cream

## On the side

A dish's "On the side" cell lists those of its Ingredients that are served separately, and may be
blank. The sheet is refused if it names anything else, or all of them.

A side is left off for a resident who dislikes it, or anything in it at any depth. The dish is then
judged on what remains, for their likes too. Other sides stay on, and so does whatever is added for
their texture, even if it's that very side. Nothing is left off a dish where it's an ingredient of
another.

**Only a dislike leaves a side off.** A side with something that a resident must avoid still rules out
the whole dish for them, and one with an unknown ingredient rules it out for everyone.

In example/, Cyril dislikes the onion in the gravy. An open sitting shows his option as `Sausage and
mash (without gravy)`, and page 4 shows a dish's sides. The kitchen's sheet has a line for each side,
which names everyone who'd have the dish without it, whichever dish they're forecast to take:

      Make Least  Most
         3     0     5  Sausage and mash
                          Never for: Beryl, Doris, Edna, Farida, Ivor
                          WITHOUT gravy for Cyril

## What's proved

These rules hold for the sheets as the program read them. They take on trust which spellings are the
same name, and say nothing of a crash. What's proved is the answer that's worked out, such as who
belongs on a line of the kitchen's sheet. **Reading the sheets, and putting each answer on the screen
or on paper, are only tested.**

**What's in a dish**

- A dish holds its ingredients and all that's in them, however deep in a sauce, and even on the side.
  A dish and an ingredient that share a name hold what either row lists.
- An ingredient also holds its groups and all that they contain, but not their other members. A group
  that a dish or a sauce names counts as every member, at any depth.
- Every dish can be made regular, with nothing added. It can be made in another texture exactly when
  its row offers that texture and all that's added is known.
- Additions count as part of the dish for residents of that texture alone. They don't reach another
  dish that has this one in it.

**Who can have it**

- A dish is never an option for someone who avoids it or anything in it, or if it can't be made in
  their texture. It's nobody's option if any ingredient is unknown, or if it lists none.
- Otherwise only a dislike rules it out: of the dish by name, or of something that stays on their
  plate. Liking the dish by name outweighs the second, but not the first.
- A side is left off an option exactly when the resident dislikes it or something in it, and it isn't
  named as an addition for their texture. All else stays on the plate, so the same food may still be
  inside another ingredient or an addition.

**The kitchen's sheet**

- The forecast counts each resident once, for a dish that they can have, or else lists them as having
  nothing. A dish's "Most" is the number for whom it's an option.
- "Never for" has exactly those who avoid the dish or something in it, and those whose texture it
  can't be made in.
- Someone who needs a texture is on that texture's line or under "Never for". They're never in both
  places, nor on another texture's line.
- A side's WITHOUT line has exactly those who have the dish as an option with that side left off.
  Nobody is on it whose texture's line adds that same food by name.
- A CHECK line that asks whether a food is avoided too has exactly those in doubt about it whom
  avoiding it would put under "Never for", and who aren't there already. Finding who's in doubt is
  only tested.
- A CHECK line that asks whether one food contains another has exactly those who avoid the second food
  or one of its groups, unless they're under "Never for". If the first food is only an addition, it
  has just those for whom that's added. A side counts even when it's left off. **Noticing that a CHECK
  line is needed is only tested,** so a dish without one may still hold something that the sheets miss.

**Ratings and replacements**

- A resident is rated as having no option, one option or a choice exactly when that's so. A choice
  is two different dishes. Their totals for the cycle are counted correctly.
- Their one option is rated a repeat exactly when it's also their only one at another sitting within
  seven days, even across the join between the last week and the first. Each of those sittings is
  listed once, and no other is.
- A sitting is "ok" exactly when it has a dish and everyone has a choice. Its worst rating, and how
  many residents have that, are correct. The search that `n` makes stops at the next sitting that
  isn't ok, if there is one.
- The ranking has each dish for the meal that the sitting doesn't already offer, once, and no other.
  The order is: fewest left with nothing, then most with a choice, then fewest repeats.
- Each replacement gives the ratings that the residents would then have at that sitting. It helps or
  hurts exactly those whose rating there would rise or fall. Ratings at other sittings aren't counted.

**Keeping the menu**

- `p` leaves the menu on the screen as it is, and prints no other menu, nor an empty one.
- The step that makes a change shows it only if the save succeeded. A reload changes the menu only
  once a copy of the old one has been saved, always as a new file.
- When a meeting ends, the program looks for the screen's menu in menu.csv, unless that menu is empty.
  If it doesn't find it, it saves a copy or reports a failure. Whether it looks correctly, and what any
  save leaves on the disk, are only tested.

## What's only tested

- **Reading the sheets** is tested, with their groups, textures and sides, and so is matching names.
  That a dish is found wherever it's named is tried on random names, commas and cells.
- **The screen and the printed pages** are tested to show the proved answers in the right places, and
  each key is tested to do its job. The grid, an open sitting, the residents' totals, the replacements,
  the wall menus with their marks, and the kitchen's warnings, texture lines and WITHOUT lines are
  compared with a separate model, on small random homes. The printed kitchen counts and those lines
  are compared with another, for 500 residents and 1,000 dishes. At that size, loading or printing
  takes a second or two, and other keys about 50 ms or less. The lists of names under the ranking
  and the dishes are read back at 80 by 24, for up to 60 residents. The textures and sides on pages
  3 and 4, and the reasons in an open sitting, are read back for a small home.
- **Saving,** and putting back a menu.csv that has gone missing, are both tried against crashes,
  failing disks and two meetings at once. Each save checks first that the file hasn't changed.
- **Undo** is tested, and so is how `r` and `p` take in what has changed in the sheets. After random
  changes, undos and reloads, page 5 is compared with what a fresh start shows.
- **Some of the answers** are only tested too. They are the order of tied replacements, which option a
  resident is forecast to take, the kitchen's "Least" and "Keep for", the portions and additions on
  its texture lines, the dishes that a resident is "left with", and the doubts on page 5.

## Fine points of names and commas

- **The sheets can't say whether "milk, coconut" is one food or two.** If that name is listed and one
  of its pieces isn't, it's read as one name, so someone who avoids it **can still be given milk.**
  Page 5 asks about each piece that's listed, and so does the kitchen's sheet under each dish that the
  piece would rule out: `CHECK for Ann: is "milk" avoided too?`. A semicolon settles it, as in `milk;
  coconut`, and so does a name without a comma, such as "coconut milk".
- A dish and an ingredient with the same name are one food, which holds all that either row lists.
  Give them different names if they differ.
- A dish's name counts in another dish's row and in an ingredient's Contains, commas or not. If
  there's a dish "Rice, peas", then `rice, peas` there names it, and is an unknown ingredient unless
  it has a row in ingredients.csv too. Write `rice; peas` for just the two foods.
- If you rename a dish, rename it in residents.csv too. Page 5 reports a like or dislike of the old
  name, even while that's still on the menu.

// What page 5 says of a home, and that it stays true during a meeting.
import system { FakeLog }
import ./fixtures {
  almond_mash, bean_stew, dairy_porridge, example_disk, jerk_chicken, milk_puddings,
  pilau_and_buttered_rice, textured, with_every_doubt, with_groups, with_several_pieces,
}
import ./meeting { Keys, Meeting, changing_keys, down, escape, meeting_on, screen_after, words_on }
import ./sheets { Sheets, all_plain, edit_text, first_breakfast, first_supper }

with Fs, Disk, FileInfo, FileControl = example_disk(), Log = FakeLog.new()

fn page_5(sheets: Sheets) -> List<Text> {
  loaded = sheets.load()
  page_of(loaded.home, loaded.menu)
}

// Whether a plain ingredient is doubted when someone avoids another.
fn is_doubted(name: Str, avoided: Str) -> Bool {
  not page_5(all_plain([name, avoided]).adding_residents("Ann,,,{avoided}")).is_empty()
}

expect is_doubted("peanut oil", "peanuts") and is_doubted("walnuts", "nut")
expect is_doubted("eggs", "egg") and is_doubted("anchovy paste", "anchovies")
expect is_doubted("fishcakes", "fish") and is_doubted("sesame seed buns", "sesame seeds")
expect not is_doubted("gluten-free bread", "gluten") and not is_doubted("veggie mince", "egg")
expect is_doubted("eggs (free range)", "egg")
expect is_doubted("creme fraiche", "crème")

// An avoided food, and how a supplier might write it.
const spellings = [
  ("egg", "eggs"),
  ("pâté", "pate"),
  ("jalapeno", "jalapeños"),
  ("sugar-free jelly", "sugar free jelly"),
]

test "a food is doubted however a supplier describes it, unless it's said to be absent" {
  (avoided, written) = each(spellings)
  (description, is_present) = each(
    ("fresh #", true),
    ("free-range #", true),
    ("# free range", true),
    ("# free-range", true),
    ("#, free roaming", true),
    ("# (free run)", true),
    ("# free from lactose", true),
    ("# free of additives", true),
    ("gluten-free #", true),
    ("#-free pie with # glaze", true),
    ("#-free pie", false),
    ("# free pie", false),
    ("pie (# free)", false),
  )
  expect is_doubted(description.replace("#", written), avoided) == is_present
}

test "each kind of doubt is put into words" {
  sheets = all_plain(["egg", "bread"])
    .adding_dishes("Egg sandwich,supper,bread\nBoiled eggs,supper,egg\nPasty,supper,")
    .adding_residents("Ann,,bred,egg")
    .serving(["Egg sandwich", "Boiled eggs", "Pasty", "Stew"])
  expect page_5(sheets) == [
    `Does "egg sandwich" contain "egg"? The sheets don't say that it does, and it's avoided by Ann.`,
    "Pasty suits nobody: its ingredients aren't listed.",
    "Stew suits nobody: it's on the menu, but not in dishes.csv.",
    `Ann likes or dislikes "bred", but no ingredient or dish has that name.`,
  ]
}

test "the most serious come first, and those about the menu's own dishes are last of their kind" {
  expect page_5(with_every_doubt()) == [
    `Does "peanut oil" contain "peanuts"? The sheets don't say that it does, and it's avoided by Ann.`,
    `Does "peanut stew" contain "peanuts"? The sheets don't say that it does, and it's avoided by Ann.`,
    `Does Ann avoid "milk" too? "milk, coconut" was read as one name.`,
    "Rice is both a dish and an ingredient, but only one has milk."
      + " Both are taken to, until they agree or one is renamed.",
    "Pasty suits nobody: its ingredients aren't listed.",
    "Peanut stew suits nobody: it's on the menu, but not in dishes.csv.",
    "Hot milk can't be made pureed: we don't know what's in the thickener that's added.",
    `Ann likes or dislikes "sprouts", but no ingredient or dish has that name.`,
  ]
}

fn doubts_of_custard(as_ingredient: List<Text>, as_dish: List<Text>) -> List<Text> {
  sheets = all_plain(["egg", "milk"])
    .adding_ingredients("custard,{as_ingredient.join("; ")}")
    .adding_dishes("Custard,supper,{as_dish.join("; ")}")
  page_5(sheets.serving(["Custard"]))
}

test "a dish and an ingredient with one name are doubted only if they disagree" {
  doubt = "Custard is both a dish and an ingredient, but only one has milk."
    + " Both are taken to, until they agree or one is renamed."
  expect doubts_of_custard(["egg"], ["milk", "egg"]) == [doubt]
  expect doubts_of_custard(["egg", "milk"], ["egg"]) == [doubt]
  expect doubts_of_custard(["egg", "milk"], ["milk", "egg"]) == []
  expect doubts_of_custard(["egg", "milk"], ["custard"]) == []
}

test "a dish with a group's name is doubted if it changes the members, or gains some" {
  (listed, disputed) =
    each(("almond; walnut", "almond, walnut"), ("flour", "flour, almond, walnut"))
  [doubt] = page_5(with_groups().adding_dishes("Nuts,,{listed}")) else panic("there's one doubt")
  expect doubt.starts_with("Nuts is both a dish and an ingredient, but only one has {disputed}.")
  expect page_5(with_groups().adding_dishes("Nuts,,nuts")) == []
}

test "a dish that lists another is unknown, even if that one's name has a comma" {
  expect page_5(jerk_chicken())
    == ["Jerk chicken suits nobody: we don't know what's in rice, peas."]
}

test "an unknown addition is named with its dish and texture, however deep it is" {
  sheets = textured()
    .adding_ingredients("liquor,milk; thickener,")
    .changing_dish("Toast", "Soft", "milk; liquor")
  expect page_5(sheets) == [
    "Toast can't be made soft: we don't know what's in thickener (in the liquor that's added).",
    "Soup can't be made pureed: we don't know what's in the thickener that's added.",
  ]
}

// Whom page 5 names when it asks if cod liver oil has cod in it, which is a kind of white fish.
fn asked_about_cod(oil: Str, residents: Str) -> Text? {
  page = page_5(with_groups().adding_ingredients(oil).adding_residents(residents))
  question = `Does "cod liver oil" contain "cod"? The sheets don't say that it does`
  doubt = try page.first_where(text => text.starts_with(question))
  copy doubt.trim_prefix("{question}, and it's avoided by ")
}

const plain_oil = "cod liver oil,nothing else,"

test "someone who avoids a group counts as avoiding each member, at any depth" {
  expect asked_about_cod(plain_oil, "Ann,,,fish") == "Ann."
  expect asked_about_cod(plain_oil, "Ann,,,white fish\nBob,,,salmon\nCy,,,cod; fish") == "Ann, Cy."
  expect asked_about_cod(plain_oil, "Bob,,fish,salmon; nuts") is none
}

test "they're left out if the doubted food is ruled out for them already" {
  oil = "cod liver oil,{each("salmon,", "nothing else,fish")}"
  expect asked_about_cod(oil, "Ann,,,fish") is none
  expect asked_about_cod(oil, "Ann,,,fish\nBob,,,white fish") == "Bob."
  expect asked_about_cod("cod liver oil,praline,", "Ann,,,fish; walnut") is none
  expect asked_about_cod(plain_oil, "Ann,,,fish; cod liver oil") is none
}

test "but not if they name the very food, or if it's ruled out only in part or by being unknown" {
  expect asked_about_cod("cod liver oil,flour,", "Ann,,,cod; flour") == "Ann."
  expect asked_about_cod("{plain_oil}\ncapsule,flour,cod liver oil", "Ann,,,fish; flour") == "Ann."
  expect asked_about_cod("cod liver oil,,", "Ann,,,fish") == "Ann."
}

test "a doubt about a group is answered by what it contains, and not by what a member does" {
  expect page_5(pilau_and_buttered_rice()) == [
    `Does "milk products" contain "milk"? The sheets don't say that it does,`
      + " and it's avoided by Doris.",
  ]
  expect page_5(pilau_and_buttered_rice().changing_ingredient("milk products", "Contains", "milk"))
    == []
}

test "a group isn't doubted for sounding like one of its members, at any depth" {
  expect page_5(bean_stew(each("peas and beans", "greens"))) == []
}

test "a doubt about an addition names all who avoid the food, whatever their texture" {
  sheets = almond_mash(each("almond", "nuts"))
  expect page_5(sheets)[0]
    == `Does "almond essence" contain "almond"? The sheets don't say that it does,`
      + " and it's avoided by Bob, Cy."
}

test "someone whose Avoids was read as one name is asked about its pieces" {
  expect page_5(milk_puddings())
    == [`Does Ann avoid "milk" too? "milk, coconut" was read as one name.`]
}

test "they aren't asked about a piece that their Avoids names" {
  sheets = each(
    milk_puddings().changing_resident("Ann", "Avoids", "milk; milk, coconut"),
    milk_puddings().adding_ingredients("coconut,nothing else"),
  )
  expect page_5(sheets).all(doubt => not doubt.contains("too?"))
}

test "but they are if it names only the piece's group" {
  expect page_5(dairy_porridge())
    == [`Does Ann avoid "milk" too? "milk, coconut" was read as one name.`]
}

test "each resident is asked once about a piece, and a dish off the sheets is no piece" {
  expect page_5(with_several_pieces()).filter(doubt => doubt.contains("too?")) == [
    `Does Zoe avoid "oats" too? "oats, milk, stew" was read as one name.`,
    `Does Zoe avoid "milk" too? "oats, milk, stew" was read as one name.`,
    `Does Ann avoid "milk" too? "milk, coconut" was read as one name.`,
  ]
}

test "doubts about the sheets are pointed out at the start" {
  expect screen_after("").contains("Press 5 for 2 things to check")
  expect screen_after("5")
    .contains("Chicken casserole suits nobody: we don't know what's in soup powder.")
}

test "a dislike of a renamed dish is reported from the start, and page 5 follows the menu" {
  var meeting = meeting_on(
    all_plain(["lamb", "rice"])
      .adding_dishes("Lamb hotpot,,lamb\nRisotto,,rice")
      .adding_residents("Ann,,Hotpot,")
      .serving(["Hotpot", "Risotto"])
  )

  both: List<Text> = [
    "Hotpot suits nobody: it's on the menu, but not in dishes.csv.",
    `Ann likes or dislikes "hotpot", but no ingredient or dish has that name.`,
  ]

  expect meeting.page_5() == both
  expect meeting.press("{down}\r\r\r").contains("Put in Lamb hotpot.")
  expect meeting.page_5() == both[1..]
  expect meeting.press("5r").contains("Press 5 for 1 thing to check")
  expect meeting.page_5() == both[1..]
  expect meeting.press("u").contains(both[0]) and meeting.page_5() == both
}

const old_names = ["Pie", "Beef tea", "Beef olives", "Leek"]

// Each of the old names raises a doubt besides its own: as a piece, a lookalike or a dislike. The
// menu's rows are out of order.
fn renamed(is_listed: [Bool; 4]) -> Sheets {
  var sheets = all_plain(["beef", "leek", "pie, cold"]).adding_dishes("Leek soup,,beef")
  for at, name in old_names {
    if is_listed[at] { sheets = sheets.adding_dishes("{name},,beef") }
  }

  sheets.adding_residents("Ann,,Pie,beef; leek\nBob,Beef tea,,\"pie, cold\"")
    .serving(["Beef olives", "Pie"], at: first_supper)
    .serving(["PIE", "Beef tea"], at: first_breakfast)
    .serving(["Leek"])
}

test "whatever is done, page 5 says just what it would after a fresh start" (
  is_listed: [Bool; 4],
  keys: Keys,
) {
  set_time_limit(120s)
  var meeting = meeting_on(renamed(is_listed))
  _ = meeting.press("\r")
  for key in keys {
    if changing_keys.get(key % (changing_keys.size + 1)) is some(typed) {
      _ = meeting.press(typed)
      if meeting.state.picker is not none { _ = meeting.press(escape) }
    } else {
      edit_text("menu.csv", "Beef tea", "BEEF TEA")
      _ = meeting.press("r")
    }

    page = meeting.page_5()
    expect page == Meeting.new().page_5()

    // Being on the menu doesn't make a name a listed one, and leaving it ends that doubt.
    expect page.any(line => line.starts_with(`Ann likes or dislikes "pie"`)) == not is_listed[0]
    saved = Fs.files["home/menu.csv"].lower_ascii()
    for at, name in old_names {
      expect page.any(line => line.lower_ascii().starts_with("{name.lower_ascii()} suits nobody"))
        == (not is_listed[at] and saved.contains(",{name.lower_ascii()}\n"))
    }
  }
}

// The lines for textures on the kitchen's sheet.
import ./fixtures { textured }
import ./kitchen_reader { fits_the_page, lunch }

test "under a dish, everyone who needs a texture is on its line or is never to have it" {
  expect lunch(textured()) == [
    "2 1 3 Cottage pie",
    "Keep for: Ann",
    "Never for: Di",
    "PUREED for Ann, Cy: make 2, adding gravy",
    "1 0 2 Roast chicken",
    "Never for: Ann, Di",
    "PUREED for Cy: make 0, adding cream",
    "0 0 1 Toast",
    "Never for: Ann, Cy, Di",
    "NO OPTION for 1: Di",
  ]
}

test "a dish with an unknown addition is still made in its other textures" {
  expect lunch(textured(["Soup", "Mash"])) == [
    "2 0 2 Soup",
    "Never for: Ann, Cy",
    "MINCED for Di: make 1",
    "2 2 4 Mash",
    "Keep for: Ann, Cy",
    "MINCED for Di: make 0",
    "PUREED for Ann, Cy: make 2",
  ]
}

test "someone who dislikes an addition stays on their texture's line" {
  (likes, figures, portions) = each(("", "1 0 1", 0), ("Roast chicken", "2 0 2", 1))
  lines = lunch(textured().changing_tastes("Cy", likes, dislikes: "milk"))
  expect lines[1] == if portions == 0 { "Keep for: Ann, Cy" } else { "Keep for: Ann" }
  expect lines[4..7] == [
    "{figures} Roast chicken",
    "Never for: Ann, Di",
    "PUREED for Cy: make {portions}, adding cream",
  ]
}

test "a dish that's for nobody, or no longer listed, still names all who need a texture" {
  sheets = textured(["Mash", "Stew"])
    .changing_dish("Mash", "Ingredients", "spud")
    .changing_dish("Mash", "Minced", "")
  expect lunch(sheets) == [
    "0 0 0 Mash",
    "FOR NOBODY: we don't know what's in spud",
    "Never for: Di",
    "PUREED for Ann, Cy: make 0",
    "0 0 0 Stew",
    "FOR NOBODY: its ingredients aren't listed",
    "Never for: Ann, Cy, Di",
    "NO OPTION for 4: Ann, Bob, Cy, Di",
  ]
}

test "a texture's line is wrapped, and has the additions in the cell's order" {
  name = "Cynthia Whitaker-Thompson of the Garden Wing"
  sheets = textured(["Mash"])
    .changing_resident("Cy", "Resident", name)
    .changing_dish("Mash", "Minced", "no")
    .changing_dish("Mash", "Pureed", "nuts; gravy; beef")
  expect lunch(sheets)
    .join(" ")
    .contains("PUREED for Ann, {name}: make 2, adding nuts, gravy, beef")
  expect fits_the_page(sheets.plan())
}

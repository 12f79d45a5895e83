fn cells(text: Str) -> List<List<Text>> {
  read("a.csv", text, ["Resident", "Avoids"]).map(row => row.cells)
}

fn refusal(bytes: [u8]) -> Text {
  _ = read("a.csv", bytes, ["Resident", "Avoids"]) catch e { return "{e.line}: {e.message}" }
  "accepted"
}

test "a spreadsheet's marks, blank rows and blank columns are ignored" {
  expect cells("\u{feff}avoids , RESIDENT,\r\n,,\r\n\"milk, egg\",Ann,\r\n")
    == [["Ann", "milk, egg"]]
}

test "nothing that's out of place is skipped" {
  expect refusal("") == "1: the first row must be Resident,Avoids"
  expect refusal("Resident,Avoid\n").starts_with("1: there's no Avoids column")
  expect refusal("Resident,Avoids,Allergies\n").starts_with(`1: "Allergies" is outside`)
  expect refusal("Resident,Avoids,Avoids\n").starts_with(`1: "Avoids" is outside`)
  expect refusal("Resident,Avoids\n\nAnn,milk,egg\n").starts_with(`3: "egg" is outside`)
  expect refusal("Resident,Avoids\nAnn\n").starts_with("2: this row needs 2 cells")
  expect refusal("Resident,Avoids\nAnn,\"milk\n").starts_with("2: ")
  expect refusal(concat(["Resident,Avoids\nRen", [0xe9], ",\n"])).starts_with("2: this isn't UTF-8")
}

fn with_room(text: Str) -> List<Text> {
  read("a.csv", text, ["Resident"], optional: ["Room"])[0].cells
}

test "an optional column may be left out, but not from just some rows" {
  expect with_room("Resident\nAnn\n") == ["Ann", ""]
  expect with_room("ROOM,Resident\n7,Ann\n") == ["Ann", "7"]
  expect with_room(each("Resident,Room\nAnn\n", "Resident,\nAnn,7\n")) fails Problem { line: 2, .. }
}

type Typed = blank | one_name | quoted_list | bare_list

test "a row is read as it was typed, or else refused" (typed: [Typed; 3], has_spare_column: Bool) {
  (written, meant) =
    (["", "egg", `"milk, egg"`, "milk, egg"], ["", "egg", "milk, egg", "milk, egg"])
  spare = if has_spare_column { "," } else { "" }
  text = "Name,A,B,C{spare}\nAnn,{typed.map(cell => written[Int(cell)]).join(",")}{spare}\n"
  rows = read("a.csv", text, ["Name", "A", "B", "C"]) catch e {
    expect typed.has(:bare_list) and e.line == 2
    return
  }

  expect rows[0].cells[1..] == typed.map(cell => Text(meant[Int(cell)]))
}

// Reading the sheets again during a meeting, without losing its menu.
import system { FakeLog }
import ./fixtures { example_disk, pilau_and_risotto }
import ./meeting { Meeting, down, escape, meeting_on, right, saved_dishes }
import ./sheets { edit_cell, edit_text }

with Fs, Disk, FileInfo, FileControl = example_disk(), Log = FakeLog.new()

test "a reload takes in a new food to avoid, or says what's wrong" {
  var meeting = Meeting.new()
  edit_cell("residents.csv", "Doris", "Avoids", "milk; eggs")
  expect meeting.press("nr").contains("Couldn't reload")
  edit_cell("residents.csv", "Doris", "Avoids", "milk; egg")
  expect meeting.press("r").contains("No option   Doris")
}

test "a new food to avoid is taken in after an unlisted dish has left the menu" {
  edit_text("menu.csv", "1,Monday,lunch,Cottage pie", "1,Monday,lunch,Shepherd's pie")
  var meeting = Meeting.new()
  _ = meeting.press("n\rx{escape}")
  edit_cell("residents.csv", "Doris", "Avoids", "milk; lettuce")
  edit_cell("ingredients.csv", "vegetable oil", "Contains", "lettuce")
  expect meeting.press("r").contains("No option   Doris")
}

test "a copy is forgotten if the dishes have moved" {
  var meeting = Meeting.new()
  _ = meeting.press("c")
  edit_text("dishes.csv", "Porridge,", "Kippers,,fish,\nPorridge,")
  expect meeting.press("r{right}v").contains("Press c to copy")
}

test "a copy outlasts a reload, even of a dish that was only on the menu and has left it" {
  var meeting = meeting_on(pilau_and_risotto().serving(["Hotpot", "Risotto"]))
  ranking = meeting.press("{down}c\rxa")
  expect ["Pilau", "Risotto", "Hotpot"].filter(dish => ranking.contains(dish)) == ["Pilau"]

  _ = meeting.press("{escape}r{right}v")
  expect Fs.files["home/menu.csv"] == """
    Week,Day,Meal,Dish
    1,Monday,lunch,Risotto
    1,Monday,supper,Hotpot
    1,Monday,supper,Risotto

    """
}

test "a menu whose file goes missing is put back, and can still be printed and undone" {
  var meeting = Meeting.new()
  _ = meeting.press("n\rxp")
  agreed = copy Fs.files["home/menu.csv"]
  printed = copy Fs.files["home/printed/menus.txt"]
  _ = Fs.files.swap_remove("home/menu.csv")

  screen = meeting.press(each("p", "r", "xr"))
  expect screen.contains("menu.csv had gone missing") and screen.contains("│ Fish pie")
  expect Fs.files["home/menu.csv"] == agreed and Fs.files["home/printed/menus.txt"] == printed
  _ = meeting.press("u")
  expect saved_dishes(1) == "Cottage pie · Fish pie · Omelette"
}

test "a missing menu is put back even while another sheet has a mistake" {
  var meeting = Meeting.new()
  agreed = copy Fs.files["home/menu.csv"]
  _ = Fs.files.swap_remove("home/menu.csv")
  edit_cell("residents.csv", "Doris", "Avoids", "mlik")
  screen = meeting.press(each("r", "p"))
  expect Fs.files.get("home/menu.csv") == agreed
  expect screen.contains("menu.csv had gone missing") and screen.contains("mlik")
}

test "a menu that can't be put back stays on the screen until it can" {
  var meeting = Meeting.new()
  agreed = copy Fs.files["home/menu.csv"]
  room = Fs.free_bytes
  _ = Fs.files.swap_remove("home/menu.csv")
  Fs.free_bytes = 0
  screen = meeting.press("p")
  expect screen.contains("Nothing was printed.") and screen.contains("57 of 84 sittings ok")

  Fs.free_bytes = room
  _ = meeting.press("r")
  expect Fs.files["home/menu.csv"] == agreed
}

test "a spreadsheet that saves a stale menu doesn't lose the meeting's" {
  stale = copy Fs.files["home/menu.csv"]
  var meeting = Meeting.new()
  _ = meeting.press("n\rx")
  agreed = copy Fs.files["home/menu.csv"]
  Fs.files["home/menu.csv"] = stale

  room = Fs.free_bytes
  Fs.free_bytes = 0
  refused = meeting.press("r")
  expect refused.contains("Couldn't reload") and not refused.contains("│ Cottage pie")

  Fs.free_bytes = room
  screen = meeting.press("r")
  expect screen.contains("Reloaded a different menu.") and screen.contains("│ Cottage pie")
  expect Fs.files["home/menu-kept-1.csv"] == agreed
}

test "a spreadsheet that saves twice doesn't lose the meeting's menu either" {
  stale = copy Fs.files["home/menu.csv"]
  var meeting = Meeting.new()
  _ = meeting.press("n\rx")
  agreed = copy Fs.files["home/menu.csv"]
  Fs.files["home/menu.csv"] = stale
  _ = meeting.press("r")
  edit_text("menu.csv", "Porridge", "Toast")
  expect meeting.press("r").contains("The one before is in menu-kept-2.csv.")
  expect Fs.files["home/menu-kept-1.csv"] == agreed
}

expect key("  White\u{a0} SAUCE ") == "white sauce"
expect key("Cre\u{300}me") == key("crème")

test "a comma separates names, or is part of one, or both" {
  known = Names.new(["ham", "egg", "ham, egg", "ham, egg and chips"])
  expect keys_in(" Milk;; Egg,ham\nmilk ", known) == ["milk", "egg", "ham"]
  expect keys_in("Ham, egg and chips; egg", known) == ["ham, egg and chips", "egg"]
  expect keys_in("ham, egg", known) == ["ham, egg", "ham", "egg"]
}

test "a name with a comma is found in a longer list, and however it's spaced" {
  known = Names.new(["stock", "chicken", "rice", "stock, chicken"])
  expect keys_in("stock, chicken, rice", known) == ["stock", "chicken", "rice", "stock, chicken"]
  expect keys_in("Rice,Stock ,Chicken", known) == ["rice", "stock", "chicken", "stock, chicken"]
  expect keys_in("stock, rice, chicken", known) == ["stock", "rice", "chicken"]
  expect keys_in("stock; chicken", known) == ["stock", "chicken"]
}

import ./fixtures { ann, bob, cy, fish_pie, mystery, omelette, salad, small_home, soup }

test "those with no option are named, and an unknown dish gets no portions" {
  expect count(small_home(), []) == Count { diners: [], unserved: [ann, bob, cy] }
  expect count(small_home(), [mystery, fish_pie])
    == Count { diners: [[], [cy]], unserved: [ann, bob] }
}

test "a liked dish is taken, and the rest are spread evenly" {
  expect count(small_home(), [salad, soup, omelette]).diners == [[ann], [bob], [cy]]
  expect count(small_home(), [omelette, soup, salad]).diners == [[ann, cy], [bob], []]
}

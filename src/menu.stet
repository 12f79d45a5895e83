// The dishes that are offered at each sitting.
import ./cycle { Sitting, sittings }
import ./dish { Dish }
import ./home { DishId }
import ./names { key }

// A dish with no row in the dishes' sheet may have been renamed, so the menu keeps its name in
// `unlisted`. Its id comes after the listed dishes', and outlasts its last sitting, for an undo.
pub type Menu { pub readonly offers: List<List<DishId>>, pub readonly unlisted: List<Text> = [] }
  where offers.size == sittings

pub fn Menu.new() -> Menu { Menu { offers: List.filled(sittings, List<DishId>()) } }

pub fn Menu.set(edit self, sitting: Sitting, offer: [DishId]) {
  claim @offers[sitting] == offer
  claim every other in 0..sittings { other == sitting or @offers[other] == (old @offers)[other] }

  @offers[sitting] = copy offer
}

pub fn Menu.times_served(self, dish: DishId) -> Size { @offers.count(offer => offer.has(dish)) }

pub fn Menu.is_empty(self) -> Bool { @offers.all(offer => offer.is_empty()) }

pub fn Menu.add_unlisted(edit self, listed: [Dish], name: Str) -> DishId {
  @unlisted.push(name)
  DishId(listed.size + @unlisted.size - 1)
}

pub fn Menu.name_of(self, listed: [Dish], dish: DishId) -> Str {
  if Int(dish) < listed.size { listed[Int(dish)].name } else { @unlisted[Int(dish) - listed.size] }
}

// The names of the unlisted dishes that some sitting offers, in the order that they're served.
pub fn Menu.unlisted_on_offer(self, listed: [Dish]) -> List<Text> {
  dishes = @offers.flat_map(offer => offer.filter(dish => Int(dish) >= listed.size))
  Set.of(dishes).map(dish => Text(@name_of(listed, dish)))
}

spec fn key_of(menu: Menu, listed: [Dish], dish: DishId) -> Text {
  if Int(dish) < listed.size { return key(listed[Int(dish)].name) }
  if menu.unlisted.get(Int(dish) - listed.size) is some(name) { key(name) } else { "" }
}

pub spec fn are_keys_of(keys: [Text], menu: Menu, listed: [Dish], sitting: Int) -> Bool {
  keys.size == menu.offers[sitting].size
    and every slot, dish in menu.offers[sitting] { keys[slot] == key_of(menu, listed, dish) }
}

// Each sitting's dishes by their keys, which unlike their ids survive an edit of the sheets.
pub fn Menu.keys(self, listed: [Dish]) -> List<List<Text>> {
  claim result.size == sittings
  claim every sitting, keys in result { are_keys_of(keys, self, listed, sitting) }

  @offers.map(offer => offer.map(dish => key(@name_of(listed, dish))))
}

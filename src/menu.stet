// The dishes that are offered at each sitting.
import ./cycle { Sitting, sittings }
import ./home { DishId }

pub type Menu { pub readonly offers: List<List<DishId>> } where offers.size == sittings

pub fn Menu.new() -> Menu { Menu { offers: List.filled(sittings, List<DishId>()) } }

pub fn Menu.set(edit self, sitting: Sitting, offer: [DishId]) {
  claim @offers[sitting] == offer
  claim every other in 0..sittings { other == sitting or @offers[other] == (old @offers)[other] }

  @offers[sitting] = copy offer
}

pub fn Menu.times_served(self, dish: DishId) -> Size { @offers.count(offer => offer.has(dish)) }

pub fn Menu.is_empty(self) -> Bool { @offers.all(offer => offer.is_empty()) }

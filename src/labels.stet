// Lists of dishes and of residents, as they're shown on the screen and on paper.
import ./home { DishId, Home }

pub fn dish_names(home: Home, dishes: [DishId]) -> Text {
  dishes.map(dish => home.dishes[dish].name).join(" · ")
}

pub fn resident_names(home: Home, residents: [Size]) -> Text {
  residents.map(resident => home.residents[resident].name).join(", ")
}

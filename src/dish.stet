// A dish, as its row in the dishes' sheet gives it.
import ./cycle { Meal }
import ./texture { Texture }

// `ingredients` holds keys. If it's empty, nobody has said what's in the dish.
pub data Dish {
  name: Text,
  meals: List<Meal> = [],
  ingredients: List<Text> = [],
  // Those of the ingredients that are served separately.
  sides: List<Text> = [],
  // The keys of what's added to make it so, or none if it isn't made that way.
  soft: List<Text>? = none,
  minced: List<Text>? = none,
  pureed: List<Text>? = none,
}

// Returns none if the dish's row doesn't offer that texture.
pub fn Dish.additions(self, texture: Texture) -> List<Text>? {
  match texture {
    :regular => List<Text>()
    :soft => @soft
    :minced => @minced
    :pureed => @pureed
  }
}

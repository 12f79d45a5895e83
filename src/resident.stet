// A resident, as their row in the residents' sheet gives them.
import ./texture { Texture }

// Each list holds the keys of ingredients and of whole dishes.
pub data Resident {
  name: Text,
  likes: List<Text> = [],
  dislikes: List<Text> = [],
  avoids: List<Text> = [],
  texture: Texture = :regular,
}

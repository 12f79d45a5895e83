// The forms in which a dish can be served. Many residents can safely swallow only one of them.

pub table Texture | title: Str | mark: Str {
  regular         | "Regular"  | ""
  soft            | "Soft"     | "S"
  minced          | "Minced"   | "M"
  pureed          | "Pureed"   | "P"
}

// Those that a dish has to be specially made in.
pub const special_textures: List<Texture> = [:soft, :minced, :pureed]

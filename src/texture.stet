// The forms in which a dish can be served. Many residents can safely swallow only one of them.

pub table Texture | title: Str {
  regular         | "Regular"
  soft            | "Soft"
  minced          | "Minced"
  pureed          | "Pureed"
}

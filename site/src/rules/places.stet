import random { Rng }

const beginnings: List<Text> = [
  "Ash", "Bram", "Cold", "Dun", "Elms", "Fern", "Glen", "Hawk", "Ink", "Kings", "Lark", "Marl",
  "Nether", "Oak", "Pen", "Quen", "Rook", "Stan", "Thorn", "Ulver", "Wick", "Yar", "Crow", "Mill",
]

const endings: List<Text> = [
  "bury", "combe", "ford", "worth", "stead", "bridge", "field", "mouth", "dale", "leigh", "holt",
  "minster", "by", "ton", "mere", "haven",
]

// Names for up to 24 stations. No two begin alike, so half a name is enough to go by.
pub fn invent(edit rng: Rng, count: Size) -> List<Text> {
  starts = rng.sample(beginnings, count)
  starts.map(start => start + endings[rng.below(endings.size)])
}

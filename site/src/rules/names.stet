// Each clipping is given a name, and its descendants are numbered like kings and queens.

const given_names: List<Text> = [
  "Mabel", "Otis", "Pearl", "Hugo", "Winnie", "Basil", "Coco", "Rufus", "Dot", "Felix", "Goldie",
  "Ivo", "Juno", "Kit", "Lulu", "Milo", "Nell", "Ozzy", "Posy", "Quill", "Rita", "Sid", "Tilly",
  "Ugo", "Vera", "Wilf", "Xena", "Yves", "Zelda", "Archie", "Bea", "Clem", "Dulcie", "Edie", "Fitz",
  "Gus", "Hattie", "Iris", "Jasper", "Lottie",
]

const numerals: List<(Int, Text)> = [
  (1000, "M"), (900, "CM"), (500, "D"), (400, "CD"), (100, "C"), (90, "XC"), (50, "L"), (40, "XL"),
  (10, "X"), (9, "IX"), (5, "V"), (4, "IV"), (1, "I"),
]

// The name for a clipping that has this many before it.
pub fn for_clipping(earlier: Size) -> Text {
  name = given_names[earlier % given_names.size]
  round = earlier / given_names.size + 1
  if round == 1 { name } else { "{name}-{round}" }
}

// The name for a bud or a cutting whose family already has this many members.
pub fn for_child(founder: Str, members: Size) -> Text { "{founder} {roman(members + 1)}" }

fn roman(number: Int) -> Text {
  var left = number, text = ""
  for (value, numeral) in numerals {
    while left >= value {
      text.add(numeral)
      left -= value
    }
  }

  text
}

expect for_clipping(0) == "Mabel" and for_clipping(39) == "Lottie" and for_clipping(41) == "Otis-2"
expect for_child("Mabel", 1) == "Mabel II" and for_child("Otis", 48) == "Otis XLIX"

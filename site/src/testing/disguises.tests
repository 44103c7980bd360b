// Other ways to type the same words, for tests to generate.
import unicode

pub table Space | text: Str {
  plain         | " "
  doubled       | "  "
  no_break      | "\u{a0}"
  wide          | "\u{3000}"
  tab           | "\t"
}

pub table Unseen | text: Str {
  zero_width     | "\u{200b}"
  soft_hyphen    | "\u{ad}"
  joiner         | "\u{2060}"
  left_to_right  | "\u{200e}"
  order_mark     | "\u{feff}"
}

// What a keyboard or a paste can do to some words, without changing how they read.
pub data Disguise {
  space: Space,
  is_padded: Bool,
  has_loose_accents: Bool,
  unseen: Map<u8, Unseen>,
}

pub fn Disguise.over(self, words: Str) -> Text {
  padded = if @is_padded { " {words} " } else { "{words}" }
  spelled = if @has_loose_accents { unicode.nfd(padded) } else { padded }
  var pieces = spelled.chars.list().map(it => if it == ' ' { "{@space.text}" } else { "{it}" })
  for at, mark in @unseen { pieces.insert(Int(at) % (pieces.size + 1), mark.text) }
  pieces.join("")
}

// Judges typed text by how it reads, since pasted text and Vietnamese keyboards vary in its bytes.
import text_search
import unicode

// The words with single spaces, one spelling of each accent, and no characters that can't be seen.
// It's for comparing, and what was typed is still what's saved, except for a component's version.
pub fn as_read(text: Str) -> Text {
  var seen = ""
  for character in text.chars {
    if not unicode.is_default_ignorable(character) { seen.push_char(character) }
  }

  unicode.words(unicode.nfc(seen)).join(" ")
}

// Two names have the same key if they read the same, apart from case and accents.
pub fn name_key(name: Str) -> Text { as_read(text_search.fold(name)) }

// Compares as `name_key` does. The proofs rest on the exact match alone.
pub fn has_words(name: Str, words: Str) -> Bool {
  claim if name.contains(words) { result }

  name.contains(words) or name_key(name).contains(name_key(words))
}

// It's `has_words`, except that an accent that stands alone between two words keeps them apart.
// Declarations are worded by this, so using that in its place could reword a finished release.
pub fn shows_words(name: Str, words: Str) -> Bool {
  name == words or text_search.contains(as_read(name), words)
}

// The proofs rest on the first test alone.
pub fn is_blank(text: Str) -> Bool { text.is_empty() or as_read(text).is_empty() }

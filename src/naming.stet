// What counts as a name, and when two count as the same, for accounts and for recipes.
import calls
import unicode

// The soft hyphen, and the spaces and joiners that have no width.
const unseen: [Str] = ["\u{ad}", "\u{200b}", "\u{200c}", "\u{200d}", "\u{2060}", "\u{feff}"]

// In any alphabet. Unicode counts the Hangul fillers as letters, but they show as nothing.
pub fn has_letter_or_digit(name: Str) -> Bool {
  for c in name.chars {
    if (unicode.is_letter(c) or unicode.is_digit(c)) and not unicode.is_default_ignorable(c) {
      return true
    }
  }

  false
}

pub fn check_has_letter_or_digit(name: Str) {
  // The rules would hold if every name were refused, so this says exactly when one is.
  claim succeeds == has_letter_or_digit(name)

  if not has_letter_or_digit(name) {
    fail calls.invalid("Put at least one letter or digit in the name.", field: "name")
  }
}

// Accents count. Case doesn't, and nor does the kind or the amount of space between words.
pub fn read_alike(one: Str, other: Str) -> Bool { reading(one) == reading(other) }

fn reading(name: Str) -> Text {
  var seen = Text(name)
  for mark in unseen { seen = seen.replace(mark, "") }
  unicode.name_key(unicode.words(seen).join(" "))
}

// The checks on a new or changed name, for accounts and for recipes. A name that's already saved
// isn't checked again. Its length is limited by its type, UserName or RecipeName.
import calls
import unicode
import server/store
import ./state { State }

// The soft hyphen, and the spaces and joiners that have no width.
const unseen: [Str] = ["\u{ad}", "\u{200b}", "\u{200c}", "\u{200d}", "\u{2060}", "\u{feff}"]

// A farm's name is how staff tell whose wheels are whose. `taken_field` only sets where the page
// says that a name is taken. An invitation's form has several fields, so that goes beside the one
// for the name. A rename's has just that one, so it passes none, which means the end of the form.
pub fn check_account_name(db: State, id: Str, name: Str, taken_field: Str?) {
  check_has_letter_or_digit(name)
  if not is_free(db.names, id, name, it => it) {
    fail calls.invalid("There's already an account with that name.", field: taken_field)
  }
}

// Farmers choose a recipe by its name, so two that read alike could get them the wrong cheese.
pub fn check_recipe_name(db: State, id: Str, name: Str) {
  check_has_letter_or_digit(name)
  if not is_free(db.recipes, id, name, it => it.recipe.name) {
    fail calls.invalid("There's already a recipe with that name.", field: "name")
  }
}

fn check_has_letter_or_digit(name: Str) {
  // The rules would hold if every name were refused, so this says exactly when one is.
  claim succeeds == has_letter_or_digit(name)

  if not has_letter_or_digit(name) {
    fail calls.invalid("Put at least one letter or digit in the name.", field: "name")
  }
}

// In any alphabet. Unicode counts the Hangul fillers as letters, but they show as nothing.
pub fn has_letter_or_digit(name: Str) -> Bool {
  for c in name.chars {
    if (unicode.is_letter(c) or unicode.is_digit(c)) and not unicode.is_default_ignorable(c) {
      return true
    }
  }

  false
}

// No row, apart from the one under `id`, has a name that reads like this one.
pub fn is_free<Row: Copy + Owned>(
  rows: store.Table<Text, Row>,
  id: Str,
  name: Str,
  name_in: fn(Row) -> Str,
) -> Bool {
  // The rules and the mutations both call this, so only this claim would notice a mistake in it.
  claim result == every other_id: Text {
    if other_id != id and rows.row(other_id) is some(other) { not read_alike(name_in(other), name) }
  }

  for row in rows.all() {
    if row.key() != id and read_alike(name_in(row.value()), name) {
      prove rows.row(row.key()) is some(twin) and identical(twin, row.value())
      return false
    }
  }

  true
}

// Accents count. Case doesn't, and nor does the kind or the amount of space between words.
pub fn read_alike(one: Str, other: Str) -> Bool { reading(one) == reading(other) }

fn reading(name: Str) -> Text {
  var seen = Text(name)
  for mark in unseen { seen = seen.replace(mark, "") }
  unicode.name_key(unicode.words(seen).join(" "))
}

// Names that people type: of a person, a class, a trip, a place or an activity.
import unicode

const max_bytes = 200

// `key` is the same for names that differ only in case, or in how an accent was typed.
pub type Name { typed: Text, pub readonly key: Text }

pub Name is Shown {
  fn text(self) -> Text { @typed }
}

pub Name is FromText {
  misfit = "must be one line of 1 to 200 bytes"

  fn read(text: Str) -> Name? {
    typed = unicode.trim(text)
    if typed.is_empty() or typed.size > max_bytes { return none }
    if typed.bytes.any(byte => byte < ' ') { return none }
    Name { typed, key: unicode.name_key(typed) }
  }
}

expect Name.read(" City Zoo\n")?.typed == "City Zoo"
expect Name.read("MUSÉE")?.key == Name.read("muse\u{301}e")?.key
expect Name.read("Musée")?.key != Name.read("Musee")?.key
expect Name.read("x".repeat(200)) is not none

test "a name can't be blank, too long or more than a line" {
  expect Name.read(each("", " \u{a0}", "a\nb", "a\u{0}b")) is none
  expect Name.read("x".repeat(201)) is none
}

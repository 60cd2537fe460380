// The names of people, languages, subjects and credentials.
import unicode
import ./soundness { are_told_apart, is_repeated }

// A line break or an escape code in a name could forge a line of the report.
pub type Name = Text where is_name(it), "must be a name, with no control characters or outer spaces"

fn is_name(text: Str) -> Bool {
  not text.is_empty()
    and unicode.trim(text) == text
    and not text.chars.any(c => c.is_unsafe_to_print())
}

// Finds a name that a reader would take for an earlier one, as "ana" for "Ana".
pub fn first_repeated(names: [Name]) -> Name? {
  claim if result is some(name) { is_repeated(names, name) }
  claim (result is none) == are_told_apart(names)

  var seen = Set<Text>()
  for at, name in names {
    invariant every key: Text {
      seen.has(key) == any j in 0..at { unicode.name_key(names[j]) == key }
    }

    if not seen.add(unicode.name_key(name)) { return name }
  }

  none
}

expect Name.of(each("Ana", "Zoë O'Neil", "李明")) is not none
expect Name.of(each("", " ", "Ana ", " Ana", "Ana\nThe team passes.")) is none
expect Name.of("\u{200b}") is none
expect first_repeated(["Ana", "Bo", "ANA"]) == "ANA"
expect first_repeated(["Ana", "Anna"]) is none

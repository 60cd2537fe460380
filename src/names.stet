// The names of people, languages, subjects and credentials.
import unicode
import ./soundness { are_told_apart, is_repeated }

// A line break or an escape code in a name could forge a line of the report.
pub type Name = Text where is_name(it), "must be a name, with no control characters or outer spaces"

fn is_name(text: Str) -> Bool {
  text.chars.any(c => is_visible(c))
    and unicode.trim(text) == text
    and not text.chars.any(c => c.is_unsafe_to_print())
}

fn is_visible(c: Char) -> Bool {
  not unicode.is_default_ignorable(c) and not plain_form(c).is_space()
}

// Leaves out the differences that a reader wouldn't notice, such as those that pasting brings in.
// Otherwise one person could be listed twice, to get past a decline or be their own rest partner.
pub fn as_read(name: Name) -> Text {
  shown = name.char_list().filter(c => not unicode.is_default_ignorable(c))
  plain = unicode.nfkc(Text.from_chars(shown.map(c => plain_form(c))))
  unicode.name_key(unicode.words(plain).join(" "))
}

// NFKC keeps these apart.
table plain_form(c: Char) -> Char {
  '‘' or '’' or 'ʼ'       => '\''
  '\u{2010}'..='\u{2015}' => '-'  // These are hyphens and dashes.
  '\u{2800}'              => ' '  // This is an empty braille cell.
  else                    => c
}

// Finds a name that a reader would take for an earlier one, as "ana" for "Ana".
pub fn first_repeated(names: [Name]) -> Name? {
  claim if result is some(name) { is_repeated(names, name) }
  claim (result is none) == are_told_apart(names)

  var seen = Set<Text>()
  for at, name in names {
    invariant every key: Text {
      seen.has(key) == any j in 0..at { as_read(names[j]) == key }
    }

    if not seen.add(as_read(name)) { return name }
  }

  none
}

expect Name.of(each("Ana", "Zoë O'Neil", "李明", "علی\u{200c}رضا")) is not none
expect Name.of(each("", " ", "Ana ", " Ana", "Ana\nThe team passes.")) is none
expect Name.of("\u{200b}") is none
expect first_repeated(["Ana", "Bo", "ANA"]) == "ANA"
expect first_repeated(["Ana", "Anna"]) is none

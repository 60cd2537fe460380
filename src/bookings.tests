import random
import unicode
import ./samples { asl, both_ways, english, person, visit }

fn sound() -> Booking { visit(asl, [both_ways("Ana", asl, english)]) }

test "a sound booking is accepted, and reads back from JSON" {
  booking = Booking { ..sound(), required_pairs: [("Doc", "Pat")] }
  booking.validate()
  expect json.decode_strict<Booking>(json.encode(booking)) == booking
}

test "a misspelled refusal or subject isn't ignored" {
  var booking = sound()
  booking.participants[1].declines = ["ana"]
  expect booking.validate() fails :unknown_declined("ana")
  expect Booking { ..sound(), subject: "Medical" }.validate() fails :unknown_subject("Medical")
}

test "a request has to name an interpreter, who needn't be on the team" {
  var booking = Booking { ..sound(), team: [] }
  booking.participants[1].requests = ["Ana", "Ana"]
  booking.validate()

  stranger = each<Name>("ana", "Pat")
  booking.participants[1].requests.push(stranger)
  expect booking.validate() fails Mistake.unknown_requested(stranger)
}

test "each name means one person" {
  var twins = sound()
  twins.participants.push(person("PAT", english))
  expect twins.validate() fails :repeated_participant("PAT")

  var namesakes = sound()
  namesakes.interpreters.push(both_ways("ana", asl, english))
  expect namesakes.validate() fails :repeated_interpreter("ana")
}

// Each row has ways to type one thing, which a reader wouldn't tell apart.
const spellings: List<List<Text>> = [
  ["a", "A", "ａ"],
  ["e", "E"],
  ["ë", "Ë", "e\u{308}", "e\u{34f}\u{308}"],
  ["fi", "FI", "\u{fb01}"],
  ["ガ", "ｶﾞ"],
  ["'", "’", "‘", "ʼ", "＇"],
  ["-", "\u{2010}", "\u{2011}", "\u{2013}"],
  ["x y", "x  y", "x\u{a0}y", "x\u{3000}y", "x \u{200b} y", "x\u{2800}y"],
  ["xy", "x\u{ad}y"],
]

const invisibles: List<Text> = ["", "\u{200b}", "\u{200d}", "\u{3164}", "\u{fe0f}", "\u{feff}"]

fn spelled(edit rng: random.Rng, rows: [Int]) -> Name {
  var name = ""
  for row in rows {
    name += spellings[row][rng.below(spellings[row].size)]
    name += invisibles[rng.below(invisibles.size)]
  }

  name
}

test "two people are refused exactly when their names read the same" (seed: u64) {
  var rng = random.new(seed)
  rows = List.filled_by(1 + rng.below(4), _ => rng.below(spellings.size))
  first = spelled(edit rng, rows)
  for start in 0..spellings.size {
    second = spelled(edit rng, [start] + rows[1..])
    colleagues = visit(asl, [both_ways(first, asl, english), both_ways(second, asl, english)])
    visitors = Booking { ..sound(), participants: [person(first, asl), person(second, english)] }
    if start == rows[0] {
      expect colleagues.validate() fails :repeated_interpreter(_)
      expect visitors.validate() fails :repeated_participant(_)
    } else {
      colleagues.validate()
      visitors.validate()
    }
  }
}

test "no invisible character makes a name by itself" {
  for code in 0..=0x10ffff {
    c = Char.of(u32(code)) else continue
    if unicode.is_default_ignorable(c) {
      expect Name.of("{c}") is none and Name.of("{c} {c}") is none
    }
  }
}

test "the team is made of known interpreters, once each" {
  expect Booking { ..sound(), team: ["Ana", "Ana"] }.validate() fails :repeated_member("Ana")
  expect Booking { ..sound(), team: ["Bo"] }.validate() fails :unknown_member("Bo")
}

test "there has to be a pair to judge" {
  alone = Booking { ..sound(), participants: [person("Pat", asl)] }
  expect alone.validate() fails :too_few_participants
  expect Booking { ..sound(), required_pairs: [] }.validate() fails :no_required_pairs
}

fn requiring(first: Name, second: Name) -> Booking {
  Booking { ..sound(), required_pairs: [(first, second)] }
}

test "a required pair is two different participants" {
  expect requiring("Pat", "Ana").validate() fails :unknown_in_pair("Ana")
  expect requiring("Ana", "Pat").validate() fails :unknown_in_pair("Ana")
  expect requiring("Pat", "Pat").validate() fails :paired_with_self("Pat")
}

test "a value that's out of range is refused as it's read" {
  (good, bad) = each(
    (`"minutes":30`, `"minutes":0`),
    (`"max_relay":2`, `"max_relay":0`),
    (`"signed":60`, `"signed":-1`),
    (`"expresses":["signed ASL"]`, `"expresses":[]`),
  )
  expect json.try_decode<Booking>(json.encode(sound()).replace(good, bad)) is none
}

fn message(mistake: Mistake) -> Text { "{mistake}" }

test message {
  :too_few_participants        => "an appointment needs at least two participants"
  :repeated_participant("Pat") => "two participants are called Pat"
  :repeated_interpreter("Ana") => "two interpreters are called Ana"
  :repeated_member("Ana")      => "Ana is on the team twice"
  :unknown_member("Bo")        => "Bo is on the team, but isn't among the interpreters"
  :unknown_declined("Bo")      => "Bo is declined, but isn't among the interpreters"
  :unknown_requested("Bo")     => "Bo is requested, but isn't among the interpreters"
  :unknown_subject("legal")    => "the rules have no subject called legal"
  :no_required_pairs           => "required_pairs is empty; leave it out to require every pair"
  :unknown_in_pair("Kim")      => "Kim is in a required pair, but isn't a participant"
  :paired_with_self("Pat")     => "a required pair names Pat twice"
}

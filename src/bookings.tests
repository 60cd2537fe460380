import ./samples { asl, both_ways, english, person, visit }

fn sound() -> Booking { visit(asl, [both_ways("Ana", asl, english)]) }

test "a sound booking is accepted, and reads back from JSON" {
  booking = Booking { ..sound(), required_pairs: [("Doc", "Pat")] }
  booking.validate()
  expect json.decode_strict<Booking>(json.encode(booking)) == booking
}

test "a misspelled refusal or subject isn't ignored" {
  var booking = sound()
  booking.participants[1].declines = ["ana"]
  expect booking.validate() fails :unknown_declined("ana")
  expect Booking { ..sound(), subject: "Medical" }.validate() fails :unknown_subject("Medical")
}

test "each name means one person" {
  var twins = sound()
  twins.participants.push(person("PAT", english))
  expect twins.validate() fails :repeated_participant("PAT")

  var namesakes = sound()
  namesakes.interpreters.push(both_ways("ana", asl, english))
  expect namesakes.validate() fails :repeated_interpreter("ana")
}

test "the team is made of known interpreters, once each" {
  expect Booking { ..sound(), team: ["Ana", "Ana"] }.validate() fails :repeated_member("Ana")
  expect Booking { ..sound(), team: ["Bo"] }.validate() fails :unknown_member("Bo")
}

test "there has to be a pair to judge" {
  alone = Booking { ..sound(), participants: [person("Pat", asl)] }
  expect alone.validate() fails :too_few_participants
  expect Booking { ..sound(), required_pairs: [] }.validate() fails :no_required_pairs
}

fn requiring(first: Name, second: Name) -> Booking {
  Booking { ..sound(), required_pairs: [(first, second)] }
}

test "a required pair is two different participants" {
  expect requiring("Pat", "Ana").validate() fails :unknown_in_pair("Ana")
  expect requiring("Ana", "Pat").validate() fails :unknown_in_pair("Ana")
  expect requiring("Pat", "Pat").validate() fails :paired_with_self("Pat")
}

test "a value that's out of range is refused as it's read" {
  (good, bad) = each(
    (`"minutes":30`, `"minutes":0`),
    (`"max_relay":2`, `"max_relay":0`),
    (`"signed":60`, `"signed":-1`),
    (`"expresses":["signed ASL"]`, `"expresses":[]`),
  )
  expect json.try_decode<Booking>(json.encode(sound()).replace(good, bad)) is none
}

fn message(mistake: Mistake) -> Text { "{mistake}" }

test message {
  :too_few_participants        => "an appointment needs at least two participants"
  :repeated_participant("Pat") => "two participants are called Pat"
  :repeated_interpreter("Ana") => "two interpreters are called Ana"
  :repeated_member("Ana")      => "Ana is on the team twice"
  :unknown_member("Bo")        => "Bo is on the team, but isn't among the interpreters"
  :unknown_declined("Bo")      => "Bo is declined, but isn't among the interpreters"
  :unknown_subject("legal")    => "the rules have no subject called legal"
  :no_required_pairs           => "required_pairs is empty; leave it out to require every pair"
  :unknown_in_pair("Kim")      => "Kim is in a required pair, but isn't a participant"
  :paired_with_self("Pat")     => "a required pair names Pat twice"
}

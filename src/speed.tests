// Bookings that a careless search would take minutes over. The scripts in test/ have larger ones.
import random
import ./bookings { Booking, Interpreter, Participant }
import ./draws
import ./fit { judge }
import ./languages { Direction, Language }
import ./samples {
  asl, both_ways, bsl, english, lsm, meeting, other_language, person, spanish, tactile_asl,
  tactile_bsl, unstaffed, visit,
}
import ./suggestions { suggest }
import ./wording { describe, describe_suggestion }

test "a team gets its verdict promptly, even if each member could only relay to themselves" {
  international = Language { modality: :signed, name: "International Sign" }
  team = List.filled_by(16, i => {
    national = Language { modality: :signed, name: "S{i}" }
    var member = both_ways("I{i}", english, national)
    member.directions += both_ways("I{i}", national, international).directions
    member
  })

  expect judge(visit(international, team)).unsupported() == [("Pat", "Doc"), ("Doc", "Pat")]
}

// Draws a long gathering of tactile listeners, in one or two languages. Each has an interpreter,
// who may have other directions too, and there are one or two to spare.
fn gathering(edit rng: random.Rng) -> Booking {
  tactile: List<Language> = if rng.below(2) == 0 {
    [tactile_asl]
  } else {
    [tactile_asl, tactile_bsl]
  }

  guests = List.filled_by(36 + rng.below(5), i => Participant {
    name: "P{i}",
    expresses: [asl],
    understands: [tactile[rng.below(tactile.size)]],
  })

  essential = tactile.flat_map(to => [Direction { from: english, to }, Direction { from: asl, to }])
    + [Direction { from: asl, to: english }]
  team = List.filled_by(guests.size + 1 + rng.below(2), i => {
    var directions =
      essential + draws.some_of(edit rng, draws.all_directions([english, spanish]), 30)
    rng.shuffle(edit directions)
    Interpreter { name: "I{i}", directions }
  })

  var booking = Booking { ..meeting(guests + [person("Host", english)], team), minutes: 180 }
  rng.shuffle(edit booking.participants)
  booking.rules.max_relay = 1 + rng.below(2)
  booking
}

test "large gatherings of tactile listeners pass in seconds" {
  set_time_limit(30s)
  var rng = random.new(22)
  for _ in 0..4 { expect judge(gathering(edit rng)).passes() }
}

const needed: List<Language> = [asl, spanish, lsm, tactile_asl]

// Five people meet for three hours. The roster begins with two for each of the other languages.
fn among_other_languages(others: Size, able: [Interpreter]) -> Booking {
  used = [english] + needed
  people = List.filled_by(used.size, i => person("P{i}", used[i]))
  unneeded = List.filled_by(others, i => other_language(i)).flat_map(language => two_for(language))
  Booking { ..unstaffed(people, unneeded + able), minutes: 180 }
}

fn two_for(language: Language) -> List<Interpreter> {
  List.filled_by(2, i => both_ways("{language} {i + 1}", english, language))
}

// This is the report for two people for each needed language, with nobody else on the roster.
fn report_for_eight() -> Text {
  eight = needed.flat_map(language => two_for(language))
  describe(judge(Booking { ..among_other_languages(0, eight), team: eight.map(each => each.name) }))
}

test "eight are booked from a roster of many languages that nobody present uses" {
  booking = among_other_languages(36, needed.flat_map(language => two_for(language)))
  booked = needed.map(language => "  book {language} 1\n  book {language} 2\n")
  expect describe_suggestion(suggest(booking))
    == "Suggested team:\n{booked.join("")}\n{report_for_eight()}"
}

test "eight are booked when each of them has another language besides" {
  able = List.filled_by(12, i => {
    var interpreter = both_ways("{needed[i / 3]} {i % 3 + 1}", english, needed[i / 3])
    interpreter.directions += both_ways("Anyone", english, other_language(i)).directions
    interpreter
  })

  var booking = among_other_languages(36, able)
  booking.rules.max_relay = 3
  booked = needed.flat_map(
    language => [1, 2].map(i => "  book {language} {i}\n    or else {language} 3\n")
  )
  expect describe_suggestion(suggest(booking))
    == "Suggested team:\n{booked.join("")}\n{report_for_eight()}"
}

test "eight are booked when others could reach the needed languages only from unused ones" {
  set_time_limit(30s)
  unfed = List.filled_by(95, i => both_ways("I{i}", other_language(i), needed[i % 4]))
  var booking = among_other_languages(48, unfed + needed.flat_map(language => two_for(language)))
  booking.rules.max_relay = each(2, 3)
  booked = needed.map(language => "  book {language} 1\n  book {language} 2\n")
  expect describe_suggestion(suggest(booking))
    == "Suggested team:\n{booked.join("")}\n{report_for_eight()}"
}

// Draws a meeting in five languages, with two to four people between the first and each other one.
fn five_languages(edit rng: random.Rng) -> Booking {
  var used: List<Language> = [english, asl, spanish, bsl]
  rng.shuffle(edit used)
  used.push(tactile_asl)

  people = List.filled_by(used.size, i => person("P{i}", used[i]))
  roster = used[1..].flat_map(
    language => List.filled_by(
      2 + rng.below(3),
      i => both_ways("{language} {i}", used[0], language),
    )
  )

  var booking = Booking { ..meeting(people, roster), team: [], take_turns: rng.below(4) == 0 }
  booking.minutes = [30, 90, 180, 180][rng.below(4)]
  booking.rules.max_relay = 2 + rng.below(2)
  booking
}

// Brings the roster up to 200, with people between the first language and 95 that nobody uses.
fn filled_up(edit rng: random.Rng, take booking: Booking) -> Booking {
  var full = booking
  common = full.participants[0].expresses[0]
  for i in full.interpreters.size..200 {
    full.interpreters.insert(rng.below(i), both_ways("I{i}", common, other_language(i % 95)))
  }

  full
}

test "95 languages that lead nowhere change no lineup, and a roster of 200 is still quick" {
  set_time_limit(30s)
  var rng = random.new(23)
  for _ in 0..8 {
    plain = five_languages(edit rng)
    common = plain.participants[0].expresses[0]
    var booking = copy plain
    for edit interpreter in booking.interpreters {
      for _ in 0..rng.below(3) {
        interpreter.directions += both_ways(
          "Anyone",
          common,
          other_language(rng.below(95)),
        ).directions
      }
    }

    lineup = suggest(filled_up(edit rng, booking)).lineup
    expect lineup is not none and lineup == suggest(plain).lineup
  }
}

test "a roster of 200 is still quick if its other languages could be relayed through" {
  set_time_limit(30s)
  var rng = random.new(25)
  for _ in 0..8 {
    plain = five_languages(edit rng)
    var booking = copy plain
    for edit interpreter in booking.interpreters {
      way = interpreter.directions[0]
      interpreter.directions =
        draws.all_directions([way.from, way.to, other_language(rng.below(95))])
    }

    // Rests are the same for every direction, so a relay saves nobody.
    booking.minutes = [30, 180][rng.below(2)]
    expect suggest(filled_up(edit rng, booking)).lineup?.team()
      == suggest(Booking { ..plain, minutes: booking.minutes }).lineup?.team()
  }
}

test "a roster of 200 is still quick if its other languages join the participants' own" {
  set_time_limit(30s)
  var rng = random.new(28)
  for _ in 0..6 {
    plain = Booking { ..five_languages(edit rng), minutes: 180 }
    used = plain.participants.map(participant => participant.expresses[0])
    var booking = copy plain
    for i in 0..92 {
      var first = both_ways("I{i}", other_language(i), used[rng.below(5)])
      second = both_ways("J{i}", other_language(i), used[rng.below(5)])

      // Someone who has both halves of a relay still can't work it alone.
      if rng.below(3) == 0 {
        first.directions += second.directions
      } else {
        booking.interpreters.insert(0, second)
      }

      booking.interpreters.insert(0, first)
    }

    lineup = suggest(booking).lineup
    expect lineup is not none and lineup == suggest(plain).lineup
  }
}

test "a roster of 200 that has no rest partners is still quick to advise on" {
  set_time_limit(30s)
  var rng = random.new(26)
  var booking = Booking { ..five_languages(edit rng), minutes: 180, take_turns: each(false, true) }
  booking.interpreters.retain(interpreter => interpreter.name.ends_with(" 0"))
  suggestion = suggest(filled_up(edit rng, booking))
  expect suggestion.lineup is none and suggestion.report.overloaded().size == 4
  expect suggestion.report.newcomer?.is_possible() == true
}

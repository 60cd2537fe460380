import random
import ./draws
import ./languages { Language }
import ./model
import ./samples {
  asl, both_ways, bsl, english, meeting, other_language, person, spanish, tactile_asl, visit,
}

test "a booking with a mistake gets no suggestion" {
  booking = visit(asl, [both_ways("Ana", asl, english)])
  expect suggest(Booking { ..booking, team: ["Bo"] }) fails :unknown_member("Bo")
  expect suggest(Booking { ..booking, team: ["Ana", "Ana"] }) fails :repeated_member("Ana")
  expect suggest(Booking { ..booking, subject: "legal" }) fails :unknown_subject("legal")
}

test "the last to be proposed is released first" {
  roster = List.filled_by(3, i => both_ways("I{i}", asl, english))
  lineup = suggest(Booking { ..visit(asl, roster), team: ["I2", "I0", "I1"], minutes: 90 }).lineup
  expect lineup?.team() == ["I2", "I0"] and lineup?.released() == ["I1"] and lineup?.booked == []
}

test "the suggestion is the model's, with the report for its team" {
  var rng = random.new(16), released = 0, replaceable = 0, hopeless = 0
  for _ in 0..1500 {
    booking = draws.roster_booking(edit rng)
    suggestion = suggest(booking)
    expect suggestion.lineup == model.lineup_for(booking)

    team = suggestion.lineup?.team() else booking.team + model.bookable(booking)
    expect suggestion.report == judge(Booking { ..booking, team })
    expect suggestion.report.passes() == (suggestion.lineup is not none)

    lineup = suggestion.lineup else {
      hopeless += 1
      continue
    }

    if not lineup.booked.is_empty() and not lineup.released().is_empty() { released += 1 }
    if lineup.booked.any(recruit => recruit.stand_ins.size == 3) { replaceable += 1 }
  }

  expect released > 30 and replaceable > 30 and hopeless > 100
}

// Ana, Bo and Cy could each do the whole job.
fn asking_for(requests: [Name], team: [Name]) -> Booking {
  names: List<Name> = ["Ana", "Bo", "Cy"]
  var booking = Booking { ..visit(asl, names.map(name => both_ways(name, asl, english))), team }
  booking.participants[0].requests = requests
  booking
}

test "requested people come even if the team would pass without them, in their usual places" {
  expect suggest(asking_for(["Cy"], ["Ana"])).lineup?.team() == ["Cy"]
  expect suggest(asking_for(["Cy", "Ana", "Bo"], ["Bo"])).lineup?.team() == ["Bo", "Ana", "Cy"]
  expect suggest(asking_for(["Ana", "Cy"], ["Cy", "Bo", "Ana"])).lineup?.team() == ["Cy", "Ana"]
}

test "a requested person has no stand-ins, but their rest partner does" {
  expect suggest(Booking { ..asking_for(["Bo"], []), minutes: 90 }).lineup?.booked
    == [Recruit { name: "Ana", stand_ins: ["Cy"] }, Recruit { name: "Bo", stand_ins: [] }]
}

test "those who asked are given once each, in the order of the participants" {
  var booking = asking_for(["Cy", "Bo", "Cy"], ["Ana", "Cy"])
  booking.participants[1].requests = ["Cy"]
  lineup = suggest(booking).lineup else panic("any one of them would do")
  expect lineup.requested_by("Cy") == ["Pat", "Doc"] and lineup.requested_by("Bo") == ["Pat"]
  expect lineup.requested_by("Ana") == []
}

test "a request for someone who's declined or lacks a credential is listed, and changes nothing else" {
  var booking = asking_for([], each<List<Name>>([], ["Bo"], ["Bo", "Cy"]))
  if each(true, false) {
    booking.participants[each(0, 1)].declines = ["Bo"]
  } else {
    booking.subject = "medical"
    for at in [0, 2] {
      booking.interpreters[at].credentials = ["certified", "medical"]
    }
  }

  usual = suggest(booking)
  booking.participants[0].requests = ["Bo"]
  unmet_requests = model.unmet_requests(booking)
  expect unmet_requests.map(unmet => unmet.request.interpreter) == ["Bo"]
  expect suggest(booking) == Suggestion { ..usual, unmet_requests }
  expect usual.lineup?.team().has("Bo") == false
}

test "with requests, the suggestion is the model's, with the report that it would get without" {
  var rng = random.new(18), changed = 0, mixed = 0, barred = 0, hopeless = 0
  for _ in 0..1500 {
    plain = draws.roster_booking(edit rng)
    booking = draws.with_requests(edit rng, plain)
    suggestion = suggest(booking)
    expect suggestion.lineup == model.lineup_for(booking)
    expect suggestion.unmet_requests == model.unmet_requests(booking)

    usual = suggest(plain)
    lineup = suggestion.lineup else {
      expect Suggestion { ..suggestion, unmet_requests: [] } == usual
      hopeless += 1
      continue
    }

    team = lineup.team()
    expect suggestion.report == judge(Booking { ..plain, team }) and suggestion.report.passes()

    asked = booking.participants.flat_map(participant => participant.requests)
    invited = lineup.booked.count(recruit => asked.has(recruit.name))
    if usual.lineup?.team() != team { changed += 1 }
    if 0 < invited < lineup.booked.size { mixed += 1 }
    if asked.any(name => not team.has(name)) { barred += 1 }
  }

  expect changed > 100 and mixed > 30 and barred > 10 and hopeless > 100
}

test "with participants on the roster, the suggestion is the model's, even if they're requested" {
  var rng = random.new(20), changed = 0
  for _ in 0..600 {
    plain = draws.with_requests(edit rng, draws.roster_booking(edit rng))
    booking = draws.with_interpreters_present(edit rng, plain)
    suggestion = suggest(booking)
    expect suggestion.lineup == model.lineup_for(booking)
    expect suggestion.unmet_requests == model.unmet_requests(booking)
    if suggestion.lineup?.team() != suggest(plain).lineup?.team() { changed += 1 }
  }

  expect changed > 50
}

// Draws a meeting in five languages, with two to four people between the first and each other one.
fn five_languages(edit rng: random.Rng) -> Booking {
  var used: List<Language> = [english, asl, spanish, bsl]
  rng.shuffle(edit used)
  used.push(tactile_asl)

  people = List.filled_by(used.size, i => person("P{i}", used[i]))
  roster = used[1..].flat_map(
    language => List.filled_by(
      2 + rng.below(3),
      i => both_ways("{language} {i}", used[0], language),
    )
  )

  var booking = Booking { ..meeting(people, roster), team: [], take_turns: rng.below(4) == 0 }
  booking.minutes = [30, 90, 180, 180][rng.below(4)]
  booking.rules.max_relay = 2 + rng.below(2)
  booking
}

// Brings the roster up to 200, with people between the first language and 95 that nobody uses.
fn filled_up(edit rng: random.Rng, take booking: Booking) -> Booking {
  var full = booking
  common = full.participants[0].expresses[0]
  for i in full.interpreters.size..200 {
    full.interpreters.insert(rng.below(i), both_ways("I{i}", common, other_language(i % 95)))
  }

  full
}

test "95 languages that lead nowhere change no lineup, and a roster of 200 is still quick" {
  set_time_limit(30s)
  var rng = random.new(23)
  for _ in 0..8 {
    plain = five_languages(edit rng)
    common = plain.participants[0].expresses[0]
    var booking = copy plain
    for edit interpreter in booking.interpreters {
      for _ in 0..rng.below(3) {
        interpreter.directions += both_ways(
          "Anyone",
          common,
          other_language(rng.below(95)),
        ).directions
      }
    }

    lineup = suggest(filled_up(edit rng, booking)).lineup
    expect lineup is not none and lineup == suggest(plain).lineup
  }
}

test "a roster of 200 is still quick if its other languages could be relayed through" {
  set_time_limit(30s)
  var rng = random.new(25)
  for _ in 0..8 {
    plain = five_languages(edit rng)
    var booking = copy plain
    for edit interpreter in booking.interpreters {
      way = interpreter.directions[0]
      interpreter.directions =
        draws.all_directions([way.from, way.to, other_language(rng.below(95))])
    }

    // Rests are the same for every direction, so a relay saves nobody.
    booking.minutes = [30, 180][rng.below(2)]
    expect suggest(filled_up(edit rng, booking)).lineup?.team()
      == suggest(Booking { ..plain, minutes: booking.minutes }).lineup?.team()
  }
}

test "a roster of 200 is still quick if its other languages join the participants' own" {
  set_time_limit(30s)
  var rng = random.new(28)
  for _ in 0..6 {
    plain = Booking { ..five_languages(edit rng), minutes: 180 }
    used = plain.participants.map(participant => participant.expresses[0])
    var booking = copy plain
    for i in 0..92 {
      var first = both_ways("I{i}", other_language(i), used[rng.below(5)])
      second = both_ways("J{i}", other_language(i), used[rng.below(5)])

      // Someone who has both halves of a relay still can't work it alone.
      if rng.below(3) == 0 {
        first.directions += second.directions
      } else {
        booking.interpreters.insert(0, second)
      }

      booking.interpreters.insert(0, first)
    }

    lineup = suggest(booking).lineup
    expect lineup is not none and lineup == suggest(plain).lineup
  }
}

test "a roster of 200 that has no rest partners is still quick to advise on" {
  set_time_limit(30s)
  var rng = random.new(26)
  var booking = Booking { ..five_languages(edit rng), minutes: 180, take_turns: each(false, true) }
  booking.interpreters.retain(interpreter => interpreter.name.ends_with(" 0"))
  suggestion = suggest(filled_up(edit rng, booking))
  expect suggestion.lineup is none and suggestion.report.overloaded().size == 4
  expect suggestion.report.newcomer?.is_possible() == true
}

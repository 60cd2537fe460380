import random
import ./draws
import ./model
import ./samples { asl, both_ways, english, person, visit }

test "a booking with a mistake gets no suggestion" {
  booking = visit(asl, [both_ways("Ana", asl, english)])
  expect suggest(Booking { ..booking, team: ["Bo"] }) fails :unknown_member("Bo")
  expect suggest(Booking { ..booking, team: ["Ana", "Ana"] }) fails :repeated_member("Ana")
  expect suggest(Booking { ..booking, subject: "legal" }) fails :unknown_subject("legal")
}

test "the last to be proposed is released first" {
  roster = List.filled_by(3, i => both_ways("I{i}", asl, english))
  lineup = suggest(Booking { ..visit(asl, roster), team: ["I2", "I0", "I1"], minutes: 90 }).lineup
  expect lineup?.team() == ["I2", "I0"] and lineup?.released() == ["I1"] and lineup?.booked == []
}

test "the suggestion is the model's, with the report for its team" {
  var rng = random.new(16), released = 0, replaceable = 0, hopeless = 0
  for _ in 0..1500 {
    booking = draws.roster_booking(edit rng)
    suggestion = suggest(booking)
    expect suggestion.lineup == model.lineup_for(booking)

    team = suggestion.lineup?.team() else booking.team + model.bookable(booking)
    expect suggestion.report == judge(Booking { ..booking, team })
    expect suggestion.report.passes() == (suggestion.lineup is not none)

    lineup = suggestion.lineup else {
      hopeless += 1
      continue
    }

    if not lineup.booked.is_empty() and not lineup.released().is_empty() { released += 1 }
    if lineup.booked.any(recruit => recruit.stand_ins.size == 3) { replaceable += 1 }
  }

  expect released > 30 and replaceable > 30 and hopeless > 100
}

// Ana, Bo and Cy could each do the whole job.
fn asking_for(requests: [Name], team: [Name]) -> Booking {
  names: List<Name> = ["Ana", "Bo", "Cy"]
  var booking = Booking { ..visit(asl, names.map(name => both_ways(name, asl, english))), team }
  booking.participants[0].requests = requests
  booking
}

test "requested people come even if the team would pass without them, in their usual places" {
  expect suggest(asking_for(["Cy"], ["Ana"])).lineup?.team() == ["Cy"]
  expect suggest(asking_for(["Cy", "Ana", "Bo"], ["Bo"])).lineup?.team() == ["Bo", "Ana", "Cy"]
  expect suggest(asking_for(["Ana", "Cy"], ["Cy", "Bo", "Ana"])).lineup?.team() == ["Cy", "Ana"]
}

test "a requested person has no stand-ins, but their rest partner does" {
  expect suggest(Booking { ..asking_for(["Bo"], []), minutes: 90 }).lineup?.booked
    == [Recruit { name: "Ana", stand_ins: ["Cy"] }, Recruit { name: "Bo", stand_ins: [] }]
}

test "those who asked are given once each, in the order of the participants" {
  var booking = asking_for(["Cy", "Bo", "Cy"], ["Ana", "Cy"])
  booking.participants[1].requests = ["Cy"]
  lineup = suggest(booking).lineup else panic("any one of them would do")
  expect lineup.requested_by("Cy") == ["Pat", "Doc"] and lineup.requested_by("Bo") == ["Pat"]
  expect lineup.requested_by("Ana") == []
}

test "a request for someone who's declined or lacks a credential is listed, and changes nothing else" {
  var booking = asking_for([], each<List<Name>>([], ["Bo"], ["Bo", "Cy"]))
  if each(true, false) {
    booking.participants[each(0, 1)].declines = ["Bo"]
  } else {
    booking.subject = "medical"
    for at in [0, 2] {
      booking.interpreters[at].credentials = ["certified", "medical"]
    }
  }

  usual = suggest(booking)
  booking.participants[0].requests = ["Bo"]
  unmet_requests = model.unmet_requests(booking)
  expect unmet_requests.map(unmet => unmet.request.interpreter) == ["Bo"]
  expect suggest(booking) == Suggestion { ..usual, unmet_requests }
  expect usual.lineup?.team().has("Bo") == false
}

test "with requests, the suggestion is the model's, with the report that it would get without" {
  var rng = random.new(18), changed = 0, mixed = 0, barred = 0, hopeless = 0
  for _ in 0..1500 {
    plain = draws.roster_booking(edit rng)
    booking = draws.with_requests(edit rng, plain)
    suggestion = suggest(booking)
    expect suggestion.lineup == model.lineup_for(booking)
    expect suggestion.unmet_requests == model.unmet_requests(booking)

    usual = suggest(plain)
    lineup = suggestion.lineup else {
      expect Suggestion { ..suggestion, unmet_requests: [] } == usual
      hopeless += 1
      continue
    }

    team = lineup.team()
    expect suggestion.report == judge(Booking { ..plain, team }) and suggestion.report.passes()

    asked = booking.participants.flat_map(participant => participant.requests)
    invited = lineup.booked.count(recruit => asked.has(recruit.name))
    if usual.lineup?.team() != team { changed += 1 }
    if 0 < invited < lineup.booked.size { mixed += 1 }
    if asked.any(name => not team.has(name)) { barred += 1 }
  }

  expect changed > 100 and mixed > 30 and barred > 10 and hopeless > 100
}

test "with participants on the roster, the suggestion is the model's, even if they're requested" {
  var rng = random.new(20), changed = 0
  for _ in 0..600 {
    plain = draws.with_requests(edit rng, draws.roster_booking(edit rng))
    booking = draws.with_interpreters_present(edit rng, plain)
    suggestion = suggest(booking)
    expect suggestion.lineup == model.lineup_for(booking)
    expect suggestion.unmet_requests == model.unmet_requests(booking)
    if suggestion.lineup?.team() != suggest(plain).lineup?.team() { changed += 1 }
  }

  expect changed > 50
}

import random
import ./draws
import ./model
import ./samples { asl, both_ways, english, visit }

test "a booking with a mistake gets no suggestion" {
  booking = visit(asl, [both_ways("Ana", asl, english)])
  expect suggest(Booking { ..booking, team: ["Bo"] }) fails :unknown_member("Bo")
  expect suggest(Booking { ..booking, team: ["Ana", "Ana"] }) fails :repeated_member("Ana")
  expect suggest(Booking { ..booking, subject: "legal" }) fails :unknown_subject("legal")
}

test "the last to be proposed is released first" {
  roster = List.filled_by(3, i => both_ways("I{i}", asl, english))
  lineup = suggest(Booking { ..visit(asl, roster), team: ["I2", "I0", "I1"], minutes: 90 }).lineup
  expect lineup?.team() == ["I2", "I0"] and lineup?.released() == ["I1"] and lineup?.booked == []
}

test "the suggestion is the model's, with the report for its team" {
  var rng = random.new(16), released = 0, replaceable = 0, hopeless = 0
  for _ in 0..1500 {
    booking = draws.roster_booking(edit rng)
    suggestion = suggest(booking)
    expect suggestion.lineup == model.lineup_for(booking)

    team = suggestion.lineup?.team() else booking.team + model.bookable(booking)
    expect suggestion.report == judge(Booking { ..booking, team })
    expect suggestion.report.passes() == (suggestion.lineup is not none)

    lineup = suggestion.lineup else {
      hopeless += 1
      continue
    }

    if not lineup.booked.is_empty() and not lineup.released().is_empty() { released += 1 }
    if lineup.booked.any(recruit => recruit.stand_ins.size == 3) { replaceable += 1 }
  }

  expect released > 30 and replaceable > 30 and hopeless > 100
}

test "with participants on the roster, the suggestion is the model's, even if they're requested" {
  var rng = random.new(20), changed = 0
  for _ in 0..600 {
    plain = draws.with_requests(edit rng, draws.roster_booking(edit rng))
    booking = draws.with_interpreters_present(edit rng, plain)
    suggestion = suggest(booking)
    expect suggestion.lineup == model.lineup_for(booking)
    expect suggestion.unmet_requests == model.unmet_requests(booking)
    if suggestion.lineup?.team() != suggest(plain).lineup?.team() { changed += 1 }
  }

  expect changed > 50
}

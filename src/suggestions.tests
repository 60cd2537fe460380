import random
import ./bookings { Interpreter }
import ./draws
import ./model
import ./samples {
  asl, both_ways, english, lsm, person, signer, spanish, tactile_asl, tactile_signer, trilingual,
  unstaffed, visit,
}
import ./wording { describe_suggestion }

test "a booking with a mistake gets no suggestion" {
  booking = visit(asl, [both_ways("Ana", asl, english)])
  expect suggest(Booking { ..booking, team: ["Bo"] }) fails :unknown_member("Bo")
  expect suggest(Booking { ..booking, team: ["Ana", "Ana"] }) fails :repeated_member("Ana")
  expect suggest(Booking { ..booking, subject: "legal" }) fails :unknown_subject("legal")
}

test "the last to be proposed is released first" {
  roster = List.filled_by(3, i => both_ways("I{i}", asl, english))
  lineup = suggest(Booking { ..visit(asl, roster), team: ["I2", "I0", "I1"], minutes: 90 }).lineup
  expect lineup?.team() == ["I2", "I0"] and lineup?.released() == ["I1"] and lineup?.booked == []
}

test "a suggestion books rest partners, with three stand-ins at most" {
  hal = Interpreter {
    name: "Hal",
    directions: signer("Hal").directions + both_ways("Hal", english, tactile_asl).directions,
  }

  var booking = unstaffed(
    [person("Luz", lsm), person("Doc", english)],
    [
      signer("Ana"),
      both_ways("Dee", asl, lsm),
      both_ways("Cy", english, lsm),
      both_ways("Gil", english, lsm),
      signer("Zed"),
      both_ways("Eve", asl, lsm),
      signer("Bo"),
      hal,
      both_ways("Ivy", english, spanish),
      signer("Fay"),
      signer("Jo"),
    ],
  )
  booking.participants[1].declines = ["Cy"]
  booking.interpreters[3].credentials = []
  booking.team = ["Ana", "Dee"]
  booking.minutes = 120
  expect describe_suggestion(suggest(booking)) == """
    Suggested team:
      keep Ana
      keep Dee
      book Zed
        or else Bo
        or else Hal
        or else Fay
      book Eve

    The team passes.

    Chains:
      Luz to Doc: Dee (signed LSM to signed ASL), then Ana (signed ASL to spoken English)
        to relieve Dee: Eve (signed LSM to signed ASL), then Ana (signed ASL to spoken English)
        to relieve Ana: Eve (signed LSM to signed ASL), then Zed (signed ASL to spoken English)
      Doc to Luz: Zed (spoken English to signed ASL), then Dee (signed ASL to signed LSM)
        to relieve Zed: Ana (spoken English to signed ASL), then Dee (signed ASL to signed LSM)
        to relieve Dee: Ana (spoken English to signed ASL), then Eve (signed ASL to signed LSM)

    """
}

fn three_languages() -> Booking {
  var tri = trilingual("Tri")
  tri.directions += both_ways("Tri", asl, spanish).directions
  people = [person("Pat", asl), person("Doc", english), person("Mum", spanish)]
  unstaffed(people, [signer("Ana"), both_ways("Sol", english, spanish), signer("Bo"), tri])
}

test "one person is suggested for three languages, if people take turns" {
  expect describe_suggestion(suggest(Booking { ..three_languages(), take_turns: true })) == """
    Suggested team:
      book Tri

    The team passes.

    Chains:
      Pat to Doc: Tri (signed ASL to spoken English)
      Pat to Mum: Tri (signed ASL to spoken Spanish)
      Doc to Pat: Tri (spoken English to signed ASL)
      Doc to Mum: Tri (spoken English to spoken Spanish)
      Mum to Pat: Tri (spoken Spanish to signed ASL)
      Mum to Doc: Tri (spoken Spanish to spoken English)

    """
}

test "two are suggested if they don't, and one person may stand in for either" {
  expect describe_suggestion(suggest(three_languages())) == """
    Suggested team:
      book Ana
        or else Bo
        or else Tri
      book Sol
        or else Tri

    The team passes.

    Chains:
      Pat to Doc: Ana (signed ASL to spoken English)
      Pat to Mum: Ana (signed ASL to spoken English), then Sol (spoken English to spoken Spanish)
      Doc to Pat: Ana (spoken English to signed ASL)
      Doc to Mum: Sol (spoken English to spoken Spanish)
      Mum to Pat: Sol (spoken Spanish to spoken English), then Ana (spoken English to signed ASL)
      Mum to Doc: Sol (spoken Spanish to spoken English)

    """
}

test "those who are declined, spare, or only serve a pair that isn't required are released" {
  people = [person("Pat", asl), person("Doc", english), person("Mum", spanish)]
  var booking = unstaffed(people, [
    signer("Ana"),
    signer("Bo"),
    signer("Cy"),
    both_ways("Sol", english, spanish),
    signer("Fay"),
  ])
  booking.participants[0].declines = ["Cy"]
  booking.team = ["Cy", "Bo", "Sol", "Ana"]
  booking.required_pairs = [("Pat", "Doc")]
  expect describe_suggestion(suggest(booking)) == """
    Suggested team:
      release Cy
      keep Bo
      release Sol
      release Ana

    The team passes.

    Chains:
      Pat to Doc: Bo (signed ASL to spoken English)
      Pat to Mum (not required): no qualified chain
      Doc to Pat: Bo (spoken English to signed ASL)
      Doc to Mum (not required): no qualified chain
      Mum to Pat (not required): no qualified chain
      Mum to Doc (not required): no qualified chain

    """
}

test "a member is released if whoever is booked makes them spare" {
  roster = [
    signer("Ana"),
    tactile_signer("Bo"),
    both_ways("Dee", asl, tactile_asl),
    tactile_signer("Eve"),
  ]
  booking = unstaffed([person("Kim", tactile_asl), person("Doc", english)], roster)
  expect describe_suggestion(suggest(Booking { ..booking, team: ["Ana"] })) == """
    Suggested team:
      release Ana
      book Bo
        or else Eve

    The team passes.

    Chains:
      Kim to Doc: Bo (tactile ASL to spoken English)
      Doc to Kim: Bo (spoken English to tactile ASL)

    """
}

test "if no team would pass, the report is for everyone who may be booked" {
  roster = [
    tactile_signer("Bo"),
    tactile_signer("Gil"),
    tactile_signer("Eve"),
    tactile_signer("Hal"),
  ]
  var booking = unstaffed([person("Kim", tactile_asl), person("Doc", english)], roster)
  booking.participants[0].declines = ["Eve"]
  for at in [1, 3] { booking.interpreters[at].credentials = [] }
  expect describe_suggestion(suggest(Booking { ..booking, team: ["Gil"], minutes: 45 })) == """
    No team from this roster would pass. With everyone who may be booked:

    The team does not pass.

    Overloaded interpreters:
      Bo needs a rest partner

    Set aside:
      Gil lacks the credential certified

    One more person would need:
      the credential certified
      tactile ASL to spoken English
      spoken English to tactile ASL

    Chains:
      Kim to Doc: Bo (tactile ASL to spoken English)
        to relieve Bo: no qualified chain
      Doc to Kim: Bo (spoken English to tactile ASL)
        to relieve Bo: no qualified chain

    """
}

test "the suggestion is the model's, with the report for its team" {
  var rng = random.new(16), released = 0, replaceable = 0, hopeless = 0
  for _ in 0..1500 {
    booking = draws.roster_booking(edit rng)
    suggestion = suggest(booking)
    expect suggestion.lineup == model.lineup_for(booking)

    team = suggestion.lineup?.team() else booking.team + model.bookable(booking)
    expect suggestion.report == judge(Booking { ..booking, team })
    expect suggestion.report.passes() == (suggestion.lineup is not none)

    lineup = suggestion.lineup else {
      hopeless += 1
      continue
    }

    if not lineup.booked.is_empty() and not lineup.released().is_empty() { released += 1 }
    if lineup.booked.any(recruit => recruit.stand_ins.size == 3) { replaceable += 1 }
  }

  expect released > 30 and replaceable > 30 and hopeless > 100
}

test "with participants on the roster, the suggestion is the model's, even if they're requested" {
  var rng = random.new(20), changed = 0
  for _ in 0..600 {
    plain = draws.with_requests(edit rng, draws.roster_booking(edit rng))
    booking = draws.with_interpreters_present(edit rng, plain)
    suggestion = suggest(booking)
    expect suggestion.lineup == model.lineup_for(booking)
    expect suggestion.unmet_requests == model.unmet_requests(booking)
    if suggestion.lineup?.team() != suggest(plain).lineup?.team() { changed += 1 }
  }

  expect changed > 50
}

// What a participant's requests do to a suggestion, and that they do nothing to a report.
import random
import ./bookings { Booking, Interpreter, Participant }
import ./draws
import ./fit { judge }
import ./model
import ./names { Name }
import ./samples { asking, asl, both_ways, english, lsm, person, signer, spanish, unstaffed, visit }
import ./suggestions { Recruit, Suggestion, suggest }
import ./wording { describe, describe_suggestion }

// Ana, Bo and Cy could each do the whole job.
fn asking_for(requests: [Name], team: [Name]) -> Booking {
  names: List<Name> = ["Ana", "Bo", "Cy"]
  var booking = Booking { ..visit(asl, names.map(name => both_ways(name, asl, english))), team }
  booking.participants[0].requests = requests
  booking
}

// The same three at a medical visit, with Ana proposed.
fn visit_asking_for(requests: [Name]) -> Booking {
  people = [asking(person("Pat", asl), requests), person("Doc", english)]
  Booking { ..unstaffed(people, [signer("Ana"), signer("Bo"), signer("Cy")]), team: ["Ana"] }
}

test "a requested person is booked in place of a member who would have done" {
  booking = visit_asking_for(["Cy"])
  expect describe_suggestion(suggest(booking)) == """
    Suggested team:
      release Ana
      book Cy (requested by Pat)

    The team passes.

    Chains:
      Pat to Doc: Cy (signed ASL to spoken English)
      Doc to Pat: Cy (spoken English to signed ASL)

    """
}

test "a requested member is kept, and a name that's listed twice counts once" {
  booking = Booking { ..visit_asking_for(["Bo", "Bo"]), team: ["Ana", "Bo"] }
  expect describe_suggestion(suggest(booking)) == """
    Suggested team:
      release Ana
      keep Bo (requested by Pat)

    The team passes.

    Chains:
      Pat to Doc: Bo (signed ASL to spoken English)
      Doc to Pat: Bo (spoken English to signed ASL)

    """
}

test "requested people come even if the team would pass without them, in their usual places" {
  expect suggest(asking_for(["Cy"], ["Ana"])).lineup?.team() == ["Cy"]
  expect suggest(asking_for(["Cy", "Ana", "Bo"], ["Bo"])).lineup?.team() == ["Bo", "Ana", "Cy"]
  expect suggest(asking_for(["Ana", "Cy"], ["Cy", "Bo", "Ana"])).lineup?.team() == ["Cy", "Ana"]
}

test "requested people take their usual places, with everyone who asked" {
  people = [
    asking(person("Pat", lsm), ["Dee", "Ana"]),
    person("Doc", english),
    asking(person("Mum", lsm), ["Dee"]),
  ]
  bo = Interpreter {
    name: "Bo",
    directions: signer("Bo").directions + both_ways("Bo", asl, lsm).directions,
  }

  roster = [
    signer("Ana"),
    bo,
    both_ways("Cy", english, spanish),
    both_ways("Dee", asl, lsm),
    both_ways("Eve", asl, lsm),
    both_ways("Fay", english, lsm),
  ]
  booking = Booking { ..unstaffed(people, roster), team: ["Ana", "Cy"], minutes: 120 }
  expect describe_suggestion(suggest(booking)) == """
    Suggested team:
      keep Ana (requested by Pat)
      release Cy
      book Bo
        or else Fay
      book Dee (requested by Pat, Mum)

    The team passes.

    Chains:
      Pat to Doc: Bo (signed LSM to signed ASL), then Ana (signed ASL to spoken English)
        to relieve Bo: Dee (signed LSM to signed ASL), then Ana (signed ASL to spoken English)
        to relieve Ana: Dee (signed LSM to signed ASL), then Bo (signed ASL to spoken English)
      Pat to Mum: understood directly
      Doc to Pat: Ana (spoken English to signed ASL), then Bo (signed ASL to signed LSM)
        to relieve Ana: Bo (spoken English to signed ASL), then Dee (signed ASL to signed LSM)
        to relieve Bo: Ana (spoken English to signed ASL), then Dee (signed ASL to signed LSM)
      Doc to Mum: Ana (spoken English to signed ASL), then Bo (signed ASL to signed LSM)
        to relieve Ana: Bo (spoken English to signed ASL), then Dee (signed ASL to signed LSM)
        to relieve Bo: Ana (spoken English to signed ASL), then Dee (signed ASL to signed LSM)
      Mum to Pat: understood directly
      Mum to Doc: Bo (signed LSM to signed ASL), then Ana (signed ASL to spoken English)
        to relieve Bo: Dee (signed LSM to signed ASL), then Ana (signed ASL to spoken English)
        to relieve Ana: Dee (signed LSM to signed ASL), then Bo (signed ASL to spoken English)

    """
}

test "whoever else is booked may relay to the requested person" {
  roster = [
    signer("Ana"),
    both_ways("Bo", english, lsm),
    both_ways("Cy", english, spanish),
    both_ways("Dee", asl, lsm),
  ]
  booking = unstaffed([asking(person("Luz", lsm), ["Dee"]), person("Doc", english)], roster)
  expect describe_suggestion(suggest(booking)) == """
    Suggested team:
      book Ana
        or else Bo
      book Dee (requested by Luz)

    The team passes.

    Chains:
      Luz to Doc: Dee (signed LSM to signed ASL), then Ana (signed ASL to spoken English)
      Doc to Luz: Ana (spoken English to signed ASL), then Dee (signed ASL to signed LSM)

    """
}

test "a request counts even if the participant is in no required pair" {
  people = [
    person("Doc", english),
    person("Nurse", english),
    asking(person("Mum", spanish), ["Sol"]),
  ]
  var booking = unstaffed(people, [signer("Ana"), both_ways("Sol", english, spanish)])
  booking.team = ["Ana"]
  booking.required_pairs = [("Doc", "Nurse")]
  expect describe_suggestion(suggest(booking)) == """
    Suggested team:
      release Ana
      book Sol (requested by Mum)

    The team passes.

    Chains:
      Doc to Nurse: understood directly
      Doc to Mum (not required): Sol (spoken English to spoken Spanish)
      Nurse to Doc: understood directly
      Nurse to Mum (not required): Sol (spoken English to spoken Spanish)
      Mum to Doc (not required): Sol (spoken Spanish to spoken English)
      Mum to Nurse (not required): Sol (spoken Spanish to spoken English)

    """
}

test "a requested person has no stand-ins, but their rest partner does" {
  expect suggest(Booking { ..asking_for(["Bo"], []), minutes: 90 }).lineup?.booked
    == [Recruit { name: "Ana", stand_ins: ["Cy"] }, Recruit { name: "Bo", stand_ins: [] }]
}

test "those who asked are given once each, in the order of the participants" {
  var booking = asking_for(["Cy", "Bo", "Cy"], ["Ana", "Cy"])
  booking.participants[1].requests = ["Cy"]
  lineup = suggest(booking).lineup else panic("any one of them would do")
  expect lineup.requested_by("Cy") == ["Pat", "Doc"] and lineup.requested_by("Bo") == ["Pat"]
  expect lineup.requested_by("Ana") == []
}

test "a request for someone who may work isn't mentioned if no team would pass" {
  people = [asking(person("Pat", asl), ["Bo"]), person("Doc", english)]
  var booking = unstaffed(people, [both_ways("Ana", english, spanish), signer("Bo")])
  booking.minutes = 120
  booking.rules.solo_minutes.spoken = 60
  expect describe_suggestion(suggest(booking)) == """
    No team from this roster would pass. With everyone who may be booked:

    The team does not pass.

    Overloaded interpreters:
      Bo needs a rest partner

    One more person would need:
      the credential certified
      signed ASL to spoken English, or signed ASL to spoken Spanish
      spoken English to signed ASL, or spoken Spanish to signed ASL

    Chains:
      Pat to Doc: Bo (signed ASL to spoken English)
        to relieve Bo: no qualified chain
      Doc to Pat: Bo (spoken English to signed ASL)
        to relieve Bo: no qualified chain

    """
}

test "a requested member who's declined is released, and nobody is said to have asked for that" {
  var booking = visit_asking_for(["Ana"])
  booking.participants[1].declines = ["Ana"]
  expect describe_suggestion(suggest(booking))
    .starts_with("Suggested team:\n  release Ana\n  book Bo\n    or else Cy\n\n")
}

test "a request for someone who's declined or lacks a credential is listed, and changes nothing else" {
  var booking = asking_for([], each<List<Name>>([], ["Bo"], ["Bo", "Cy"]))
  if each(true, false) {
    booking.participants[each(0, 1)].declines = ["Bo"]
  } else {
    booking.subject = "medical"
    for at in [0, 2] {
      booking.interpreters[at].credentials = ["certified", "medical"]
    }
  }

  usual = suggest(booking)
  booking.participants[0].requests = ["Bo"]
  unmet_requests = model.unmet_requests(booking)
  expect unmet_requests.map(unmet => unmet.request.interpreter) == ["Bo"]
  expect suggest(booking) == Suggestion { ..usual, unmet_requests }
  expect usual.lineup?.team().has("Bo") == false
}

test "each reason why a request isn't met has a line, after the suggested team" {
  doc = Participant { ..person("Doc", english), declines: ["Bo", "Cy"], requests: ["Cy"] }
  var booking = unstaffed(
    [asking(person("Pat", asl), ["Cy", "Bo", "Fay"]), doc],
    [signer("Ana"), signer("Bo"), signer("Cy"), signer("Fay")],
  )
  booking.interpreters[2].credentials = []
  booking.team = ["Bo"]
  expect describe_suggestion(suggest(booking)) == """
    Suggested team:
      release Bo
      book Fay (requested by Pat)

    Requests not met:
      Bo (requested by Pat) is declined by Doc
      Cy (requested by Pat, Doc) is declined by Doc
      Cy (requested by Pat, Doc) lacks the credential certified

    The team passes.

    Chains:
      Pat to Doc: Fay (signed ASL to spoken English)
      Doc to Pat: Fay (spoken English to signed ASL)

    """
  expect not describe(judge(booking)).lower_ascii().contains("request")
}

test "a request isn't met for a participant, or for someone whom the same person declines" {
  pat = Participant { ..person("Pat", asl), requests: ["Bo", "Ana"], declines: ["Ana"] }
  booking = unstaffed(
    [pat, person("Doc", english), person("BO", asl)],
    [signer("Ana"), signer("Bo"), signer("Cy"), signer("Dee")],
  )
  expect describe_suggestion(suggest(Booking { ..booking, team: ["Bo"] })) == """
    Suggested team:
      release Bo
      book Cy
        or else Dee

    Requests not met:
      Ana (requested by Pat) is declined by Pat
      Bo (requested by Pat) is a participant

    The team passes.

    Chains:
      Pat to Doc: Cy (signed ASL to spoken English)
      Pat to BO: understood directly
      Doc to Pat: Cy (spoken English to signed ASL)
      Doc to BO: Cy (spoken English to signed ASL)
      BO to Pat: understood directly
      BO to Doc: Cy (signed ASL to spoken English)

    """
}

test "requests that aren't met come first if no team would pass" {
  people = [asking(person("Pat", asl), ["Ana"]), person("Ana", english)]
  booking = Booking { ..unstaffed(people, [signer("Ana")]), team: ["Ana"] }
  expect describe_suggestion(suggest(booking)) == """
    Requests not met:
      Ana (requested by Pat) is a participant

    No team from this roster would pass. With everyone who may be booked:

    The team does not pass.

    Unsupported pairs:
      Pat to Ana
      Ana to Pat

    Set aside:
      Ana is a participant

    One more person would need:
      the credential certified
      signed ASL to spoken English
      spoken English to signed ASL

    Chains:
      Pat to Ana: no qualified chain
      Ana to Pat: no qualified chain

    """
}

test "with requests, the suggestion is the model's, with the report that it would get without" {
  var rng = random.new(18), changed = 0, mixed = 0, barred = 0, hopeless = 0
  for _ in 0..1500 {
    plain = draws.roster_booking(edit rng)
    booking = draws.with_requests(edit rng, plain)
    suggestion = suggest(booking)
    expect suggestion.lineup == model.lineup_for(booking)
    expect suggestion.unmet_requests == model.unmet_requests(booking)

    usual = suggest(plain)
    lineup = suggestion.lineup else {
      expect Suggestion { ..suggestion, unmet_requests: [] } == usual
      hopeless += 1
      continue
    }

    team = lineup.team()
    expect suggestion.report == judge(Booking { ..plain, team }) and suggestion.report.passes()

    asked = booking.participants.flat_map(participant => participant.requests)
    invited = lineup.booked.count(recruit => asked.has(recruit.name))
    if usual.lineup?.team() != team { changed += 1 }
    if 0 < invited < lineup.booked.size { mixed += 1 }
    if asked.any(name => not team.has(name)) { barred += 1 }
  }

  expect changed > 100 and mixed > 30 and barred > 10 and hopeless > 100
}

test "requests aren't mentioned in the report for a given team" {
  expect describe(judge(visit_asking_for(["Bo"]))) == """
    The team passes.

    Chains:
      Pat to Doc: Ana (signed ASL to spoken English)
      Doc to Pat: Ana (spoken English to signed ASL)

    """
}

test "requests change nothing in a team's report" {
  var rng = random.new(17)
  for round in 0..600 {
    drawn = draws.busy_or_random(edit rng, round)
    booking = Booking { ..drawn, take_turns: rng.below(4) == 0 }
    expect judge(draws.with_requests(edit rng, booking)) == judge(booking)
  }
}

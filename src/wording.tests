import ./bookings { Booking, Interpreter, Participant }
import ./fit { judge }
import ./names { Name }
import ./samples {
  asl, both_ways, bsl, certified, english, family_visit, lsm, one_way, person, signer, spanish,
  tactile_asl, tactile_signer, tactile_visit, trilingual, unstaffed, visit,
}
import ./suggestions { suggest }

test "a relief is shown under its route, and a pair that isn't required says so" {
  var booking = visit(asl, [both_ways("Ana", asl, english), both_ways("Bo", asl, english)])
  booking.minutes = 90
  booking.participants.push(person("Mum", spanish))
  booking.participants[2].understands = [english]
  booking.required_pairs = [("Pat", "Doc")]
  expect describe(judge(booking)) == """
    The team passes.

    Chains:
      Pat to Doc: Ana (signed ASL to spoken English)
        to relieve Ana: Bo (signed ASL to spoken English)
      Pat to Mum (not required): Ana (signed ASL to spoken English)
        to relieve Ana: Bo (signed ASL to spoken English)
      Doc to Pat: Ana (spoken English to signed ASL)
        to relieve Ana: Bo (spoken English to signed ASL)
      Doc to Mum (not required): understood directly
      Mum to Pat (not required): no qualified chain
      Mum to Doc (not required): no qualified chain

    """
}

test "each need has a line of its own, even when it takes two people" {
  expect describe(judge(Booking { ..visit(asl, []), minutes: 90 })) == """
    The team does not pass.

    Unsupported pairs:
      Pat to Doc
      Doc to Pat

    One more person would have no rest partner. Two would be enough, each with:
      signed ASL to spoken English
      spoken English to signed ASL

    Chains:
      Pat to Doc: no qualified chain
      Doc to Pat: no qualified chain

    """
}

test "a minute past the limit, it takes two people with the credential" {
  booking = unstaffed([person("Pat", asl), person("Doc", english)], [])
  expect describe(judge(Booking { ..booking, minutes: 61 })) == """
    The team does not pass.

    Unsupported pairs:
      Pat to Doc
      Doc to Pat

    One more person would have no rest partner. Two would be enough, each with:
      the credential certified
      signed ASL to spoken English
      spoken English to signed ASL

    Chains:
      Pat to Doc: no qualified chain
      Doc to Pat: no qualified chain

    """
}

test "nobody relays to themselves, so the newcomer may take either half or both" {
  pat = Participant { name: "Pat", expresses: [bsl], understands: [english] }
  var ana = one_way("Ana", bsl, asl)
  ana.directions += one_way("Ana", asl, english).directions
  booking = Booking { ..unstaffed([pat, person("Doc", english)], [ana]), team: ["Ana"] }
  expect describe(judge(booking)) == """
    The team does not pass.

    Unsupported pairs:
      Pat to Doc

    One more person would need:
      the credential certified
      signed BSL to spoken English, or signed BSL to signed ASL, or signed ASL to spoken English

    Chains:
      Pat to Doc: no qualified chain
      Doc to Pat: understood directly

    """
}

test "a bilingual participant is reached in whichever language the team has" {
  mum = Participant { name: "Mum", expresses: [spanish, asl], understands: [spanish, asl] }
  booking = unstaffed([person("Pat", asl), person("Doc", english), mum], [signer("Ana")])
  expect describe(judge(Booking { ..booking, team: ["Ana"], minutes: 60 })) == """
    The team passes.

    Chains:
      Pat to Doc: Ana (signed ASL to spoken English)
      Pat to Mum: understood directly
      Doc to Pat: Ana (spoken English to signed ASL)
      Doc to Mum: Ana (spoken English to signed ASL)
      Mum to Pat: understood directly
      Mum to Doc: Ana (signed ASL to spoken English)

    """
}

test "one interpreter can't work into two languages at once" {
  expect describe(judge(family_visit([trilingual("Tri")]))) == """
    The team does not pass.

    Too much at once:
      while Doc speaks

    One more person would need:
      the credential certified
      spoken English to signed ASL, or spoken English to spoken Spanish

    Chains:
      Doc to Pat: Tri (spoken English to signed ASL)
      Doc to Mum: Tri (spoken English to spoken Spanish)
      Pat to Doc: Tri (signed ASL to spoken English)
      Pat to Mum (not required): no qualified chain
      Mum to Doc: Tri (spoken Spanish to spoken English)
      Mum to Pat (not required): no qualified chain

    """
}

test "one interpreter can, if people take turns" {
  expect describe(judge(Booking { ..family_visit([trilingual("Tri")]), take_turns: true })) == """
    The team passes.

    Chains:
      Doc to Pat: Tri (spoken English to signed ASL)
      Doc to Mum: Tri (spoken English to spoken Spanish)
      Pat to Doc: Tri (signed ASL to spoken English)
      Pat to Mum (not required): no qualified chain
      Mum to Doc: Tri (spoken Spanish to spoken English)
      Mum to Pat (not required): no qualified chain

    """
}

test "the chains that are shown share out the work" {
  expect describe(judge(family_visit([trilingual("Tri"), one_way("Zed", english, asl)]))) == """
    The team passes.

    Chains:
      Doc to Pat: Zed (spoken English to signed ASL)
      Doc to Mum: Tri (spoken English to spoken Spanish)
      Pat to Doc: Tri (signed ASL to spoken English)
      Pat to Mum (not required): no qualified chain
      Mum to Doc: Tri (spoken Spanish to spoken English)
      Mum to Pat (not required): no qualified chain

    """
}

test "a listener and a relay may share a link" {
  people = [person("Doc", english), person("Pat", asl), person("Luz", lsm)]
  var booking = certified(people, [both_ways("Ana", english, asl), both_ways("Dee", asl, lsm)])
  booking.rules.max_relay = 2
  expect describe(judge(booking)) == """
    The team passes.

    Chains:
      Doc to Pat: Ana (spoken English to signed ASL)
      Doc to Luz: Ana (spoken English to signed ASL), then Dee (signed ASL to signed LSM)
      Pat to Doc: Ana (signed ASL to spoken English)
      Pat to Luz: Dee (signed ASL to signed LSM)
      Luz to Doc: Dee (signed LSM to signed ASL), then Ana (signed ASL to spoken English)
      Luz to Pat: Dee (signed LSM to signed ASL)

    """
}

test "each tactile listener needs an interpreter of their own" {
  expect describe(judge(tactile_visit())) == """
    The team does not pass.

    Too much at once:
      while Doc speaks

    One more person would need:
      the credential certified
      spoken English to tactile ASL

    Chains:
      Doc to Kim: Bo (spoken English to tactile ASL)
      Doc to Lou: Bo (spoken English to tactile ASL)
      Kim to Doc: Bo (tactile ASL to spoken English)
      Kim to Lou: understood directly
      Lou to Doc: Bo (tactile ASL to spoken English)
      Lou to Kim: understood directly

    """
}

test "a colleague who's busy can't cover a rest" {
  booking = family_visit([both_ways("Ana", english, asl), trilingual("Bo")])
  expect describe(judge(Booking { ..booking, minutes: 90 })) == """
    The team does not pass.

    Too much at once:
      while Doc speaks and Ana rests

    One more person would need:
      the credential certified
      spoken English to signed ASL, or spoken English to spoken Spanish

    Chains:
      Doc to Pat: Ana (spoken English to signed ASL)
        to relieve Ana: Bo (spoken English to signed ASL)
      Doc to Mum: Bo (spoken English to spoken Spanish)
      Pat to Doc: Ana (signed ASL to spoken English)
        to relieve Ana: Bo (signed ASL to spoken English)
      Pat to Mum (not required): no qualified chain
      Mum to Doc: Bo (spoken Spanish to spoken English)
      Mum to Pat (not required): no qualified chain

    """
}

test "the relief that's shown is someone who's free" {
  team = [both_ways("Ana", english, asl), trilingual("Bo"), one_way("Cy", english, asl)]
  expect describe(judge(Booking { ..family_visit(team), minutes: 90 })) == """
    The team passes.

    Chains:
      Doc to Pat: Ana (spoken English to signed ASL)
        to relieve Ana: Cy (spoken English to signed ASL)
      Doc to Mum: Bo (spoken English to spoken Spanish)
      Pat to Doc: Ana (signed ASL to spoken English)
        to relieve Ana: Bo (signed ASL to spoken English)
      Pat to Mum (not required): no qualified chain
      Mum to Doc: Bo (spoken Spanish to spoken English)
      Mum to Pat (not required): no qualified chain

    """
}

test "a colleague who leaves their own chain to cover a rest is replaced there" {
  team = [both_ways("Ana", english, asl), trilingual("Bo"), both_ways("Sol", english, spanish)]
  expect describe(judge(Booking { ..family_visit(team), minutes: 150 })) == """
    The team passes.

    Chains:
      Doc to Pat: Ana (spoken English to signed ASL)
        to relieve Ana: Bo (spoken English to signed ASL)
      Doc to Mum: Bo (spoken English to spoken Spanish)
        to relieve Bo: Sol (spoken English to spoken Spanish)
        while Ana rests: Sol (spoken English to spoken Spanish)
      Pat to Doc: Ana (signed ASL to spoken English)
        to relieve Ana: Bo (signed ASL to spoken English)
      Pat to Mum (not required): no qualified chain
      Mum to Doc: Bo (spoken Spanish to spoken English)
        to relieve Bo: Sol (spoken Spanish to spoken English)
      Mum to Pat (not required): no qualified chain

    """
}

test "someone who changes places for a rest may be on a chain that needs no relief" {
  people = [
    person("Doc", english),
    Participant { name: "Mum", expresses: [english], understands: [spanish] },
    Participant { name: "Pat", expresses: [english], understands: [asl] },
  ]
  var ana = one_way("Ana", english, asl)
  ana.directions += one_way("Ana", english, spanish).directions
  team = [
    ana,
    one_way("Bo", english, asl),
    one_way("Cy", english, spanish),
    one_way("Dee", spanish, asl),
  ]
  var booking = Booking { ..certified(people, team), minutes: 90 }
  booking.rules.max_relay = 2
  booking.required_pairs = [("Doc", "Mum"), ("Doc", "Pat")]
  expect describe(judge(booking)) == """
    The team passes.

    Chains:
      Doc to Mum: Ana (spoken English to spoken Spanish)
        while Bo rests: Cy (spoken English to spoken Spanish)
      Doc to Pat: Bo (spoken English to signed ASL)
        to relieve Bo: Ana (spoken English to signed ASL)
      Mum to Doc: understood directly
      Mum to Pat (not required): Ana (spoken English to signed ASL)
        to relieve Ana: Bo (spoken English to signed ASL)
      Pat to Doc: understood directly
      Pat to Mum (not required): Ana (spoken English to spoken Spanish)

    """
}

test "two people aren't described if a speaker needs more than one chain" {
  expect describe(judge(Booking { ..tactile_visit(), minutes: 45 })) == """
    The team does not pass.

    Overloaded interpreters:
      Bo needs a rest partner

    Too much at once:
      while Doc speaks

    One more person would not be enough.

    Chains:
      Doc to Kim: Bo (spoken English to tactile ASL)
        to relieve Bo: no qualified chain
      Doc to Lou: Bo (spoken English to tactile ASL)
        to relieve Bo: no qualified chain
      Kim to Doc: Bo (tactile ASL to spoken English)
        to relieve Bo: no qualified chain
      Kim to Lou: understood directly
      Lou to Doc: Bo (tactile ASL to spoken English)
        to relieve Bo: no qualified chain
      Lou to Kim: understood directly

    """
}

test "what's too much at once comes before those who are set aside" {
  var booking = family_visit([trilingual("Tri"), one_way("Zed", english, asl)])
  booking.participants[1].declines = ["Zed"]
  expect describe(judge(booking)).contains("  while Doc speaks\n\nSet aside:\n")
}

test "a suggestion books rest partners, with three stand-ins at most" {
  hal = Interpreter {
    name: "Hal",
    directions: signer("Hal").directions + both_ways("Hal", english, tactile_asl).directions,
  }

  var booking = unstaffed(
    [person("Luz", lsm), person("Doc", english)],
    [
      signer("Ana"),
      both_ways("Dee", asl, lsm),
      both_ways("Cy", english, lsm),
      both_ways("Gil", english, lsm),
      signer("Zed"),
      both_ways("Eve", asl, lsm),
      signer("Bo"),
      hal,
      both_ways("Ivy", english, spanish),
      signer("Fay"),
      signer("Jo"),
    ],
  )
  booking.participants[1].declines = ["Cy"]
  booking.interpreters[3].credentials = []
  booking.team = ["Ana", "Dee"]
  booking.minutes = 120
  expect describe_suggestion(suggest(booking)) == """
    Suggested team:
      keep Ana
      keep Dee
      book Zed
        or else Bo
        or else Hal
        or else Fay
      book Eve

    The team passes.

    Chains:
      Luz to Doc: Dee (signed LSM to signed ASL), then Ana (signed ASL to spoken English)
        to relieve Dee: Eve (signed LSM to signed ASL), then Ana (signed ASL to spoken English)
        to relieve Ana: Eve (signed LSM to signed ASL), then Zed (signed ASL to spoken English)
      Doc to Luz: Zed (spoken English to signed ASL), then Dee (signed ASL to signed LSM)
        to relieve Zed: Ana (spoken English to signed ASL), then Dee (signed ASL to signed LSM)
        to relieve Dee: Ana (spoken English to signed ASL), then Eve (signed ASL to signed LSM)

    """
}

fn three_languages() -> Booking {
  var tri = trilingual("Tri")
  tri.directions += both_ways("Tri", asl, spanish).directions
  people = [person("Pat", asl), person("Doc", english), person("Mum", spanish)]
  unstaffed(people, [signer("Ana"), both_ways("Sol", english, spanish), signer("Bo"), tri])
}

test "one person is suggested for three languages, if people take turns" {
  expect describe_suggestion(suggest(Booking { ..three_languages(), take_turns: true })) == """
    Suggested team:
      book Tri

    The team passes.

    Chains:
      Pat to Doc: Tri (signed ASL to spoken English)
      Pat to Mum: Tri (signed ASL to spoken Spanish)
      Doc to Pat: Tri (spoken English to signed ASL)
      Doc to Mum: Tri (spoken English to spoken Spanish)
      Mum to Pat: Tri (spoken Spanish to signed ASL)
      Mum to Doc: Tri (spoken Spanish to spoken English)

    """
}

test "two are suggested if they don't, and one person may stand in for either" {
  expect describe_suggestion(suggest(three_languages())) == """
    Suggested team:
      book Ana
        or else Bo
        or else Tri
      book Sol
        or else Tri

    The team passes.

    Chains:
      Pat to Doc: Ana (signed ASL to spoken English)
      Pat to Mum: Ana (signed ASL to spoken English), then Sol (spoken English to spoken Spanish)
      Doc to Pat: Ana (spoken English to signed ASL)
      Doc to Mum: Sol (spoken English to spoken Spanish)
      Mum to Pat: Sol (spoken Spanish to spoken English), then Ana (spoken English to signed ASL)
      Mum to Doc: Sol (spoken Spanish to spoken English)

    """
}

test "those who are declined, spare, or only serve a pair that isn't required are released" {
  people = [person("Pat", asl), person("Doc", english), person("Mum", spanish)]
  var booking = unstaffed(people, [
    signer("Ana"),
    signer("Bo"),
    signer("Cy"),
    both_ways("Sol", english, spanish),
    signer("Fay"),
  ])
  booking.participants[0].declines = ["Cy"]
  booking.team = ["Cy", "Bo", "Sol", "Ana"]
  booking.required_pairs = [("Pat", "Doc")]
  expect describe_suggestion(suggest(booking)) == """
    Suggested team:
      release Cy
      keep Bo
      release Sol
      release Ana

    The team passes.

    Chains:
      Pat to Doc: Bo (signed ASL to spoken English)
      Pat to Mum (not required): no qualified chain
      Doc to Pat: Bo (spoken English to signed ASL)
      Doc to Mum (not required): no qualified chain
      Mum to Pat (not required): no qualified chain
      Mum to Doc (not required): no qualified chain

    """
}

test "a member is released if whoever is booked makes them spare" {
  roster = [
    signer("Ana"),
    tactile_signer("Bo"),
    both_ways("Dee", asl, tactile_asl),
    tactile_signer("Eve"),
  ]
  booking = unstaffed([person("Kim", tactile_asl), person("Doc", english)], roster)
  expect describe_suggestion(suggest(Booking { ..booking, team: ["Ana"] })) == """
    Suggested team:
      release Ana
      book Bo
        or else Eve

    The team passes.

    Chains:
      Kim to Doc: Bo (tactile ASL to spoken English)
      Doc to Kim: Bo (spoken English to tactile ASL)

    """
}

test "if no team would pass, the report is for everyone who may be booked" {
  roster = [
    tactile_signer("Bo"),
    tactile_signer("Gil"),
    tactile_signer("Eve"),
    tactile_signer("Hal"),
  ]
  var booking = unstaffed([person("Kim", tactile_asl), person("Doc", english)], roster)
  booking.participants[0].declines = ["Eve"]
  for at in [1, 3] { booking.interpreters[at].credentials = [] }
  expect describe_suggestion(suggest(Booking { ..booking, team: ["Gil"], minutes: 45 })) == """
    No team from this roster would pass. With everyone who may be booked:

    The team does not pass.

    Overloaded interpreters:
      Bo needs a rest partner

    Set aside:
      Gil lacks the credential certified

    One more person would need:
      the credential certified
      tactile ASL to spoken English
      spoken English to tactile ASL

    Chains:
      Kim to Doc: Bo (tactile ASL to spoken English)
        to relieve Bo: no qualified chain
      Doc to Kim: Bo (spoken English to tactile ASL)
        to relieve Bo: no qualified chain

    """
}

test "nobody is suggested for people who share a language" {
  booking = unstaffed([person("Pat", asl), person("Doc", asl)], [signer("Ana")])
  expect describe_suggestion(suggest(booking)) == """
    Suggested team:
      nobody

    The team passes.

    Chains:
      Pat to Doc: understood directly
      Doc to Pat: understood directly

    """
}

// Pat is DeafBlind, and brings a relative who signs.
fn visit_with_relative(relative: Name, relayers: [Name]) -> Booking {
  pat = Participant { name: "Pat", expresses: [asl], understands: [tactile_asl] }
  roster = [signer("Ana")] + relayers.map(name => one_way(name, asl, tactile_asl))
  unstaffed([pat, person("Doc", english), person(relative, asl)], roster)
}

test "a participant who's on the team is set aside" {
  booking = Booking { ..visit_with_relative("Dee", ["Dee"]), team: ["Ana", "Dee"] }
  expect describe(judge(booking)) == """
    The team does not pass.

    Unsupported pairs:
      Doc to Pat
      Dee to Pat

    Set aside:
      Dee is a participant

    One more person would need:
      the credential certified
      spoken English to tactile ASL, or signed ASL to tactile ASL

    Chains:
      Pat to Doc: Ana (signed ASL to spoken English)
      Pat to Dee: understood directly
      Doc to Pat: no qualified chain
      Doc to Dee: Ana (spoken English to signed ASL)
      Dee to Pat: no qualified chain
      Dee to Doc: Ana (signed ASL to spoken English)

    """
}

test "a participant isn't a stand-in, however their name is typed" {
  booking = visit_with_relative("DEE", ["Eve", "Dee", "Fay"])
  expect describe_suggestion(suggest(booking)) == """
    Suggested team:
      book Ana
      book Eve
        or else Fay

    The team passes.

    Chains:
      Pat to Doc: Ana (signed ASL to spoken English)
      Pat to DEE: understood directly
      Doc to Pat: Ana (spoken English to signed ASL), then Eve (signed ASL to tactile ASL)
      Doc to DEE: Ana (spoken English to signed ASL)
      DEE to Pat: Eve (signed ASL to tactile ASL)
      DEE to Doc: Ana (signed ASL to spoken English)

    """
}

test "being a participant is the first of a member's reasons" {
  people = [Participant { ..person("Pat", asl), declines: ["Bo"] }, person("Bo", english)]
  var booking = Booking { ..unstaffed(people, [signer("Ana"), signer("Bo")]), team: ["Bo", "Ana"] }
  booking.rules.subjects["medical"] = ["certified", "medical"]
  booking.interpreters[0].credentials.push("medical")
  expect describe(judge(booking)) == """
    The team passes.

    Set aside:
      Bo is a participant
      Bo is declined by Pat
      Bo lacks the credential medical

    Chains:
      Pat to Bo: Ana (signed ASL to spoken English)
      Bo to Pat: Ana (spoken English to signed ASL)

    """
}

test "members are set aside in the roster's order, with a line for each who declined them" {
  people = [
    Participant { ..person("Pat", asl), declines: ["Cy"] },
    person("Doc", english),
    Participant { ..person("Mum", english), declines: ["Cy", "Ana"] },
  ]
  var booking = unstaffed(people, [signer("Ana"), signer("Bo"), signer("Cy")])
  booking.team = ["Cy", "Bo", "Ana"]
  booking.required_pairs = [("Doc", "Pat")]
  expect describe(judge(booking)) == """
    The team passes.

    Set aside:
      Ana is declined by Mum
      Cy is declined by Pat
      Cy is declined by Mum

    Chains:
      Pat to Doc: Bo (signed ASL to spoken English)
      Pat to Mum (not required): Bo (signed ASL to spoken English)
      Doc to Pat: Bo (spoken English to signed ASL)
      Doc to Mum (not required): understood directly
      Mum to Pat (not required): Bo (spoken English to signed ASL)
      Mum to Doc (not required): understood directly

    """
}

test "a participant in no required pair is set aside too, in the roster's spelling" {
  var booking = visit_with_relative(each<Name>("DEE O'DAY", "Dee  O’Day"), ["Dee O'Day"])
  booking.team = ["Ana", "Dee O'Day"]
  booking.required_pairs = [("Pat", "Doc")]
  report = judge(booking)
  expect not report.passes()
  expect describe(report).contains("\nSet aside:\n  Dee O'Day is a participant\n\n")
}

test "a credential that the subject lists twice is given once, in its first place" {
  var booking = unstaffed([person("Pat", asl), person("Doc", english)], [signer("Cy")])
  booking.rules.subjects["medical"] = ["medical", "certified", "medical"]
  booking.interpreters[0].credentials = []
  booking.team = ["Cy"]
  expect describe(judge(booking)) == """
    The team does not pass.

    Unsupported pairs:
      Pat to Doc
      Doc to Pat

    Set aside:
      Cy lacks the credential medical
      Cy lacks the credential certified

    One more person would need:
      the credential medical
      the credential certified
      signed ASL to spoken English
      spoken English to signed ASL

    Chains:
      Pat to Doc: no qualified chain
      Doc to Pat: no qualified chain

    """
}

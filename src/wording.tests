import ./bookings { Booking, Participant }
import ./fit { judge }
import ./samples {
  asl, both_ways, bsl, certified, english, family_visit, lsm, one_way, person, signer, spanish,
  tactile_visit, trilingual, unstaffed, visit,
}
import ./suggestions { suggest }

test "a relief is shown under its route, and a pair that isn't required says so" {
  var booking = visit(asl, [both_ways("Ana", asl, english), both_ways("Bo", asl, english)])
  booking.minutes = 90
  booking.participants.push(person("Mum", spanish))
  booking.participants[2].understands = [english]
  booking.required_pairs = [("Pat", "Doc")]
  expect describe(judge(booking)) == """
    The team passes.

    Chains:
      Pat to Doc: Ana (signed ASL to spoken English)
        to relieve Ana: Bo (signed ASL to spoken English)
      Pat to Mum (not required): Ana (signed ASL to spoken English)
        to relieve Ana: Bo (signed ASL to spoken English)
      Doc to Pat: Ana (spoken English to signed ASL)
        to relieve Ana: Bo (spoken English to signed ASL)
      Doc to Mum (not required): understood directly
      Mum to Pat (not required): no qualified chain
      Mum to Doc (not required): no qualified chain

    """
}

test "each need has a line of its own, even when it takes two people" {
  expect describe(judge(Booking { ..visit(asl, []), minutes: 90 })) == """
    The team does not pass.

    Unsupported pairs:
      Pat to Doc
      Doc to Pat

    One more person would have no rest partner. Two would be enough, each with:
      signed ASL to spoken English
      spoken English to signed ASL

    Chains:
      Pat to Doc: no qualified chain
      Doc to Pat: no qualified chain

    """
}

test "a minute past the limit, it takes two people with the credential" {
  booking = unstaffed([person("Pat", asl), person("Doc", english)], [])
  expect describe(judge(Booking { ..booking, minutes: 61 })) == """
    The team does not pass.

    Unsupported pairs:
      Pat to Doc
      Doc to Pat

    One more person would have no rest partner. Two would be enough, each with:
      the credential certified
      signed ASL to spoken English
      spoken English to signed ASL

    Chains:
      Pat to Doc: no qualified chain
      Doc to Pat: no qualified chain

    """
}

test "nobody relays to themselves, so the newcomer may take either half or both" {
  pat = Participant { name: "Pat", expresses: [bsl], understands: [english] }
  var ana = one_way("Ana", bsl, asl)
  ana.directions += one_way("Ana", asl, english).directions
  booking = Booking { ..unstaffed([pat, person("Doc", english)], [ana]), team: ["Ana"] }
  expect describe(judge(booking)) == """
    The team does not pass.

    Unsupported pairs:
      Pat to Doc

    One more person would need:
      the credential certified
      signed BSL to spoken English, or signed BSL to signed ASL, or signed ASL to spoken English

    Chains:
      Pat to Doc: no qualified chain
      Doc to Pat: understood directly

    """
}

test "a bilingual participant is reached in whichever language the team has" {
  mum = Participant { name: "Mum", expresses: [spanish, asl], understands: [spanish, asl] }
  booking = unstaffed([person("Pat", asl), person("Doc", english), mum], [signer("Ana")])
  expect describe(judge(Booking { ..booking, team: ["Ana"], minutes: 60 })) == """
    The team passes.

    Chains:
      Pat to Doc: Ana (signed ASL to spoken English)
      Pat to Mum: understood directly
      Doc to Pat: Ana (spoken English to signed ASL)
      Doc to Mum: Ana (spoken English to signed ASL)
      Mum to Pat: understood directly
      Mum to Doc: Ana (signed ASL to spoken English)

    """
}

test "one interpreter can't work into two languages at once" {
  expect describe(judge(family_visit([trilingual("Tri")]))) == """
    The team does not pass.

    Too much at once:
      while Doc speaks

    One more person would need:
      the credential certified
      spoken English to signed ASL, or spoken English to spoken Spanish

    Chains:
      Doc to Pat: Tri (spoken English to signed ASL)
      Doc to Mum: Tri (spoken English to spoken Spanish)
      Pat to Doc: Tri (signed ASL to spoken English)
      Pat to Mum (not required): no qualified chain
      Mum to Doc: Tri (spoken Spanish to spoken English)
      Mum to Pat (not required): no qualified chain

    """
}

test "one interpreter can, if people take turns" {
  expect describe(judge(Booking { ..family_visit([trilingual("Tri")]), take_turns: true })) == """
    The team passes.

    Chains:
      Doc to Pat: Tri (spoken English to signed ASL)
      Doc to Mum: Tri (spoken English to spoken Spanish)
      Pat to Doc: Tri (signed ASL to spoken English)
      Pat to Mum (not required): no qualified chain
      Mum to Doc: Tri (spoken Spanish to spoken English)
      Mum to Pat (not required): no qualified chain

    """
}

test "the chains that are shown share out the work" {
  expect describe(judge(family_visit([trilingual("Tri"), one_way("Zed", english, asl)]))) == """
    The team passes.

    Chains:
      Doc to Pat: Zed (spoken English to signed ASL)
      Doc to Mum: Tri (spoken English to spoken Spanish)
      Pat to Doc: Tri (signed ASL to spoken English)
      Pat to Mum (not required): no qualified chain
      Mum to Doc: Tri (spoken Spanish to spoken English)
      Mum to Pat (not required): no qualified chain

    """
}

test "a listener and a relay may share a link" {
  people = [person("Doc", english), person("Pat", asl), person("Luz", lsm)]
  var booking = certified(people, [both_ways("Ana", english, asl), both_ways("Dee", asl, lsm)])
  booking.rules.max_relay = 2
  expect describe(judge(booking)) == """
    The team passes.

    Chains:
      Doc to Pat: Ana (spoken English to signed ASL)
      Doc to Luz: Ana (spoken English to signed ASL), then Dee (signed ASL to signed LSM)
      Pat to Doc: Ana (signed ASL to spoken English)
      Pat to Luz: Dee (signed ASL to signed LSM)
      Luz to Doc: Dee (signed LSM to signed ASL), then Ana (signed ASL to spoken English)
      Luz to Pat: Dee (signed LSM to signed ASL)

    """
}

test "each tactile listener needs an interpreter of their own" {
  expect describe(judge(tactile_visit())) == """
    The team does not pass.

    Too much at once:
      while Doc speaks

    One more person would need:
      the credential certified
      spoken English to tactile ASL

    Chains:
      Doc to Kim: Bo (spoken English to tactile ASL)
      Doc to Lou: Bo (spoken English to tactile ASL)
      Kim to Doc: Bo (tactile ASL to spoken English)
      Kim to Lou: understood directly
      Lou to Doc: Bo (tactile ASL to spoken English)
      Lou to Kim: understood directly

    """
}

test "a colleague who's busy can't cover a rest" {
  booking = family_visit([both_ways("Ana", english, asl), trilingual("Bo")])
  expect describe(judge(Booking { ..booking, minutes: 90 })) == """
    The team does not pass.

    Too much at once:
      while Doc speaks and Ana rests

    One more person would need:
      the credential certified
      spoken English to signed ASL, or spoken English to spoken Spanish

    Chains:
      Doc to Pat: Ana (spoken English to signed ASL)
        to relieve Ana: Bo (spoken English to signed ASL)
      Doc to Mum: Bo (spoken English to spoken Spanish)
      Pat to Doc: Ana (signed ASL to spoken English)
        to relieve Ana: Bo (signed ASL to spoken English)
      Pat to Mum (not required): no qualified chain
      Mum to Doc: Bo (spoken Spanish to spoken English)
      Mum to Pat (not required): no qualified chain

    """
}

test "the relief that's shown is someone who's free" {
  team = [both_ways("Ana", english, asl), trilingual("Bo"), one_way("Cy", english, asl)]
  expect describe(judge(Booking { ..family_visit(team), minutes: 90 })) == """
    The team passes.

    Chains:
      Doc to Pat: Ana (spoken English to signed ASL)
        to relieve Ana: Cy (spoken English to signed ASL)
      Doc to Mum: Bo (spoken English to spoken Spanish)
      Pat to Doc: Ana (signed ASL to spoken English)
        to relieve Ana: Bo (signed ASL to spoken English)
      Pat to Mum (not required): no qualified chain
      Mum to Doc: Bo (spoken Spanish to spoken English)
      Mum to Pat (not required): no qualified chain

    """
}

test "a colleague who leaves their own chain to cover a rest is replaced there" {
  team = [both_ways("Ana", english, asl), trilingual("Bo"), both_ways("Sol", english, spanish)]
  expect describe(judge(Booking { ..family_visit(team), minutes: 150 })) == """
    The team passes.

    Chains:
      Doc to Pat: Ana (spoken English to signed ASL)
        to relieve Ana: Bo (spoken English to signed ASL)
      Doc to Mum: Bo (spoken English to spoken Spanish)
        to relieve Bo: Sol (spoken English to spoken Spanish)
        while Ana rests: Sol (spoken English to spoken Spanish)
      Pat to Doc: Ana (signed ASL to spoken English)
        to relieve Ana: Bo (signed ASL to spoken English)
      Pat to Mum (not required): no qualified chain
      Mum to Doc: Bo (spoken Spanish to spoken English)
        to relieve Bo: Sol (spoken Spanish to spoken English)
      Mum to Pat (not required): no qualified chain

    """
}

test "someone who changes places for a rest may be on a chain that needs no relief" {
  people = [
    person("Doc", english),
    Participant { name: "Mum", expresses: [english], understands: [spanish] },
    Participant { name: "Pat", expresses: [english], understands: [asl] },
  ]
  var ana = one_way("Ana", english, asl)
  ana.directions += one_way("Ana", english, spanish).directions
  team = [
    ana,
    one_way("Bo", english, asl),
    one_way("Cy", english, spanish),
    one_way("Dee", spanish, asl),
  ]
  var booking = Booking { ..certified(people, team), minutes: 90 }
  booking.rules.max_relay = 2
  booking.required_pairs = [("Doc", "Mum"), ("Doc", "Pat")]
  expect describe(judge(booking)) == """
    The team passes.

    Chains:
      Doc to Mum: Ana (spoken English to spoken Spanish)
        while Bo rests: Cy (spoken English to spoken Spanish)
      Doc to Pat: Bo (spoken English to signed ASL)
        to relieve Bo: Ana (spoken English to signed ASL)
      Mum to Doc: understood directly
      Mum to Pat (not required): Ana (spoken English to signed ASL)
        to relieve Ana: Bo (spoken English to signed ASL)
      Pat to Doc: understood directly
      Pat to Mum (not required): Ana (spoken English to spoken Spanish)

    """
}

test "two people aren't described if a speaker needs more than one chain" {
  expect describe(judge(Booking { ..tactile_visit(), minutes: 45 })) == """
    The team does not pass.

    Overloaded interpreters:
      Bo needs a rest partner

    Too much at once:
      while Doc speaks

    One more person would not be enough.

    Chains:
      Doc to Kim: Bo (spoken English to tactile ASL)
        to relieve Bo: no qualified chain
      Doc to Lou: Bo (spoken English to tactile ASL)
        to relieve Bo: no qualified chain
      Kim to Doc: Bo (tactile ASL to spoken English)
        to relieve Bo: no qualified chain
      Kim to Lou: understood directly
      Lou to Doc: Bo (tactile ASL to spoken English)
        to relieve Bo: no qualified chain
      Lou to Kim: understood directly

    """
}

test "what's too much at once comes before those who are set aside" {
  var booking = family_visit([trilingual("Tri"), one_way("Zed", english, asl)])
  booking.participants[1].declines = ["Zed"]
  expect describe(judge(booking)).contains("  while Doc speaks\n\nSet aside:\n")
}

test "nobody is suggested for people who share a language" {
  booking = unstaffed([person("Pat", asl), person("Doc", asl)], [signer("Ana")])
  expect describe_suggestion(suggest(booking)) == """
    Suggested team:
      nobody

    The team passes.

    Chains:
      Pat to Doc: understood directly
      Doc to Pat: understood directly

    """
}

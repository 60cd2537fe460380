import random
import ./bookings { Participant }
import ./draws
import ./fit { judge }
import ./samples {
  asl, both_ways, bsl, english, one_way, person, signer, tactile_asl, unstaffed, visit,
}
import ./suggestions { suggest }
import ./wording { describe, describe_suggestion }

test "an interpreter who isn't on the team isn't used" {
  report = judge(Booking { ..visit(asl, [both_ways("Ana", asl, english)]), team: [] })
  expect not report.passes() and report.set_aside.is_empty()
}

test "a declined interpreter isn't used, even between two other people" {
  var booking = visit(asl, [both_ways("Ana", asl, english)])
  booking.participants.push(person("Mum", english))
  booking.participants[2].declines = ["Ana"]
  booking.required_pairs = [("Pat", "Doc")]
  report = judge(booking)
  expect report.unsupported() == [("Pat", "Doc"), ("Doc", "Pat")]
  expect report.set_aside
    == [SetAside { interpreter: "Ana", declined_by: ["Mum"], missing_credentials: [] }]
}

test "a team passes if it can do without its declined member" {
  var booking = visit(asl, [both_ways("Ana", asl, english), both_ways("Bo", asl, english)])
  booking.participants[0].declines = ["Ana"]
  report = judge(booking)
  expect report.passes()
  expect report.routes.all(route => route.chain is some([link]) and link.interpreter == "Bo")
}

test "everyone in a relay needs all of the subject's credentials" {
  var booking = visit(bsl, [both_ways("Ana", asl, english), both_ways("Dee", asl, bsl)])
  booking.subject = "medical"
  booking.interpreters[0].credentials = ["medical", "certified"]
  booking.interpreters[1].credentials = ["certified", "legal"]
  report = judge(booking)
  expect not report.passes()
  expect report.set_aside
    == [SetAside { interpreter: "Dee", declined_by: [], missing_credentials: ["medical"] }]

  booking.interpreters[1].credentials.push("medical")
  expect judge(booking).passes()
}

test "members are set aside in the roster's order, with a line for each who declined them" {
  people = [
    Participant { ..person("Pat", asl), declines: ["Cy"] },
    person("Doc", english),
    Participant { ..person("Mum", english), declines: ["Cy", "Ana"] },
  ]
  var booking = unstaffed(people, [signer("Ana"), signer("Bo"), signer("Cy")])
  booking.team = ["Cy", "Bo", "Ana"]
  booking.required_pairs = [("Doc", "Pat")]
  expect describe(judge(booking)) == """
    The team passes.

    Set aside:
      Ana is declined by Mum
      Cy is declined by Pat
      Cy is declined by Mum

    Chains:
      Pat to Doc: Bo (signed ASL to spoken English)
      Pat to Mum (not required): Bo (signed ASL to spoken English)
      Doc to Pat: Bo (spoken English to signed ASL)
      Doc to Mum (not required): understood directly
      Mum to Pat (not required): Bo (spoken English to signed ASL)
      Mum to Doc (not required): understood directly

    """
}

// Pat is DeafBlind, and brings a relative who signs.
fn visit_with_relative(relative: Name, relayers: [Name]) -> Booking {
  pat = Participant { name: "Pat", expresses: [asl], understands: [tactile_asl] }
  roster = [signer("Ana")] + relayers.map(name => one_way(name, asl, tactile_asl))
  unstaffed([pat, person("Doc", english), person(relative, asl)], roster)
}

test "a participant who's on the team is set aside" {
  booking = Booking { ..visit_with_relative("Dee", ["Dee"]), team: ["Ana", "Dee"] }
  expect describe(judge(booking)) == """
    The team does not pass.

    Unsupported pairs:
      Doc to Pat
      Dee to Pat

    Set aside:
      Dee is a participant

    One more person would need:
      the credential certified
      spoken English to tactile ASL, or signed ASL to tactile ASL

    Chains:
      Pat to Doc: Ana (signed ASL to spoken English)
      Pat to Dee: understood directly
      Doc to Pat: no qualified chain
      Doc to Dee: Ana (spoken English to signed ASL)
      Dee to Pat: no qualified chain
      Dee to Doc: Ana (signed ASL to spoken English)

    """
}

test "a participant isn't a stand-in, however their name is typed" {
  booking = visit_with_relative("DEE", ["Eve", "Dee", "Fay"])
  expect describe_suggestion(suggest(booking)) == """
    Suggested team:
      book Ana
      book Eve
        or else Fay

    The team passes.

    Chains:
      Pat to Doc: Ana (signed ASL to spoken English)
      Pat to DEE: understood directly
      Doc to Pat: Ana (spoken English to signed ASL), then Eve (signed ASL to tactile ASL)
      Doc to DEE: Ana (spoken English to signed ASL)
      DEE to Pat: Eve (signed ASL to tactile ASL)
      DEE to Doc: Ana (signed ASL to spoken English)

    """
}

test "being a participant is the first of a member's reasons" {
  people = [Participant { ..person("Pat", asl), declines: ["Bo"] }, person("Bo", english)]
  var booking = Booking { ..unstaffed(people, [signer("Ana"), signer("Bo")]), team: ["Bo", "Ana"] }
  booking.rules.subjects["medical"] = ["certified", "medical"]
  booking.interpreters[0].credentials.push("medical")
  expect describe(judge(booking)) == """
    The team passes.

    Set aside:
      Bo is a participant
      Bo is declined by Pat
      Bo lacks the credential medical

    Chains:
      Pat to Bo: Ana (signed ASL to spoken English)
      Bo to Pat: Ana (spoken English to signed ASL)

    """
}

test "a participant in no required pair is set aside too, in the roster's spelling" {
  var booking = visit_with_relative(each<Name>("DEE O'DAY", "Dee  O’Day"), ["Dee O'Day"])
  booking.team = ["Ana", "Dee O'Day"]
  booking.required_pairs = [("Pat", "Doc")]
  report = judge(booking)
  expect not report.passes()
  expect describe(report).contains("\nSet aside:\n  Dee O'Day is a participant\n\n")
}

test "a credential that the subject lists twice is given once, in its first place" {
  var booking = unstaffed([person("Pat", asl), person("Doc", english)], [signer("Cy")])
  booking.rules.subjects["medical"] = ["medical", "certified", "medical"]
  booking.interpreters[0].credentials = []
  booking.team = ["Cy"]
  expect describe(judge(booking)) == """
    The team does not pass.

    Unsupported pairs:
      Pat to Doc
      Doc to Pat

    Set aside:
      Cy lacks the credential medical
      Cy lacks the credential certified

    One more person would need:
      the credential medical
      the credential certified
      signed ASL to spoken English
      spoken English to signed ASL

    Chains:
      Pat to Doc: no qualified chain
      Doc to Pat: no qualified chain

    """
}

test "credentials are given once each, in the order in which the subject first lists them" {
  var rng = random.new(21)
  known: List<Name> = ["certified", "medical", "legal"]
  for round in 0..300 {
    var booking = draws.busy_or_random(edit rng, round)
    listed = List.filled_by(rng.below(6), _ => known[rng.below(known.size)])
    booking.rules.subjects[booking.subject] = listed
    needed = known.filter_map(name => listed.find(name)).sorted().map(at => listed[at])

    report = judge(booking)
    if report.newcomer is some(newcomer) { expect newcomer.credentials == needed }
    for member in report.set_aside {
      missing = member.missing_credentials
      expect missing == needed.filter(name => missing.has(name))
    }
  }
}

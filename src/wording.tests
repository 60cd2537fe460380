import ./bookings { Booking }
import ./fit { judge }
import ./samples {
  asl, both_ways, english, family_visit, one_way, person, signer, spanish, trilingual, unstaffed,
  visit,
}
import ./suggestions { suggest }

test "a relief is shown under its route, and a pair that isn't required says so" {
  var booking = visit(asl, [both_ways("Ana", asl, english), both_ways("Bo", asl, english)])
  booking.minutes = 90
  booking.participants.push(person("Mum", spanish))
  booking.participants[2].understands = [english]
  booking.required_pairs = [("Pat", "Doc")]
  expect describe(judge(booking)) == """
    The team passes.

    Chains:
      Pat to Doc: Ana (signed ASL to spoken English)
        to relieve Ana: Bo (signed ASL to spoken English)
      Pat to Mum (not required): Ana (signed ASL to spoken English)
        to relieve Ana: Bo (signed ASL to spoken English)
      Doc to Pat: Ana (spoken English to signed ASL)
        to relieve Ana: Bo (spoken English to signed ASL)
      Doc to Mum (not required): understood directly
      Mum to Pat (not required): no qualified chain
      Mum to Doc (not required): no qualified chain

    """
}

test "each need has a line of its own, even when it takes two people" {
  expect describe(judge(Booking { ..visit(asl, []), minutes: 90 })) == """
    The team does not pass.

    Unsupported pairs:
      Pat to Doc
      Doc to Pat

    One more person would have no rest partner. Two would be enough, each with:
      signed ASL to spoken English
      spoken English to signed ASL

    Chains:
      Pat to Doc: no qualified chain
      Doc to Pat: no qualified chain

    """
}

test "what's too much at once comes before those who are set aside" {
  var booking = family_visit([trilingual("Tri"), one_way("Zed", english, asl)])
  booking.participants[1].declines = ["Zed"]
  expect describe(judge(booking)).contains("  while Doc speaks\n\nSet aside:\n")
}

test "nobody is suggested for people who share a language" {
  booking = unstaffed([person("Pat", asl), person("Doc", asl)], [signer("Ana")])
  expect describe_suggestion(suggest(booking)) == """
    Suggested team:
      nobody

    The team passes.

    Chains:
      Pat to Doc: understood directly
      Doc to Pat: understood directly

    """
}

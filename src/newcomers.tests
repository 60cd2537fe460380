import random
import ./bookings { Interpreter }
import ./draws
import ./fit { judge }
import ./model
import ./samples { asl, bsl, english, joined, one_way, person, tactile_visit, unstaffed }
import ./wording { describe }

test "a minute past the limit, it takes two people with the credential" {
  booking = unstaffed([person("Pat", asl), person("Doc", english)], [])
  expect describe(judge(Booking { ..booking, minutes: 61 })) == """
    The team does not pass.

    Unsupported pairs:
      Pat to Doc
      Doc to Pat

    One more person would have no rest partner. Two would be enough, each with:
      the credential certified
      signed ASL to spoken English
      spoken English to signed ASL

    Chains:
      Pat to Doc: no qualified chain
      Doc to Pat: no qualified chain

    """
}

test "nobody relays to themselves, so the newcomer may take either half or both" {
  pat = Participant { name: "Pat", expresses: [bsl], understands: [english] }
  var ana = one_way("Ana", bsl, asl)
  ana.directions += one_way("Ana", asl, english).directions
  booking = Booking { ..unstaffed([pat, person("Doc", english)], [ana]), team: ["Ana"] }
  expect describe(judge(booking)) == """
    The team does not pass.

    Unsupported pairs:
      Pat to Doc

    One more person would need:
      the credential certified
      signed BSL to spoken English, or signed BSL to signed ASL, or signed ASL to spoken English

    Chains:
      Pat to Doc: no qualified chain
      Doc to Pat: understood directly

    """
}

test "two people aren't described if a speaker needs more than one chain" {
  expect describe(judge(Booking { ..tactile_visit(), minutes: 45 })) == """
    The team does not pass.

    Overloaded interpreters:
      Bo needs a rest partner

    Too much at once:
      while Doc speaks

    One more person would not be enough.

    Chains:
      Doc to Kim: Bo (spoken English to tactile ASL)
        to relieve Bo: no qualified chain
      Doc to Lou: Bo (spoken English to tactile ASL)
        to relieve Bo: no qualified chain
      Kim to Doc: Bo (tactile ASL to spoken English)
        to relieve Bo: no qualified chain
      Kim to Lou: understood directly
      Lou to Doc: Bo (tactile ASL to spoken English)
        to relieve Bo: no qualified chain
      Lou to Kim: understood directly

    """
}

test "two people are described just where one chain would do, and anything else is for one person" {
  var rng = random.new(12), for_one = 0, for_two = 0, for_nobody = 0, as_in_turns = 0
  for round in 0..600 {
    booking = draws.busy_or_random(edit rng, round)
    advice = judge(booking).newcomer else continue
    in_turns = judge(Booking { ..booking, take_turns: true }).newcomer
    directions = draws.all_directions(draws.languages_in(booking))
    polyglot = Interpreter { name: "New", directions, credentials: ["certified", "medical"] }
    if model.passes(joined(booking, polyglot)) {
      expect advice.is_possible() and not advice.needs_partner
      for_one += 1
      if in_turns is some(other) and meaning(other) == meaning(advice) {
        expect advice == other
        as_in_turns += 1
      }
    } else if model.may_advise_two(booking) {
      expect advice.needs_partner and advice == in_turns
      for_two += 1
    } else {
      expect advice.needs == [[]] and not advice.needs_partner
      for_nobody += 1
    }
  }

  expect for_one > 50 and for_two > 50 and for_nobody > 50 and as_in_turns > 50
}

// Leaves out the order of the needs and of their directions.
fn meaning(advice: Newcomer) -> List<List<Text>> {
  advice.needs.map(need => need.map(direction => "{direction}").sorted()).sorted()
}

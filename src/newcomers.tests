import random
import ./bookings { Interpreter }
import ./draws
import ./fit { judge }
import ./model
import ./samples { joined }

test "two people are described just where one chain would do, and anything else is for one person" {
  var rng = random.new(12), for_one = 0, for_two = 0, for_nobody = 0, as_in_turns = 0
  for round in 0..600 {
    booking = draws.busy_or_random(edit rng, round)
    advice = judge(booking).newcomer else continue
    in_turns = judge(Booking { ..booking, take_turns: true }).newcomer
    directions = draws.all_directions(draws.languages_in(booking))
    polyglot = Interpreter { name: "New", directions, credentials: ["certified", "medical"] }
    if model.passes(joined(booking, polyglot)) {
      expect advice.is_possible() and not advice.needs_partner
      for_one += 1
      if in_turns is some(other) and meaning(other) == meaning(advice) {
        expect advice == other
        as_in_turns += 1
      }
    } else if model.may_advise_two(booking) {
      expect advice.needs_partner and advice == in_turns
      for_two += 1
    } else {
      expect advice.needs == [[]] and not advice.needs_partner
      for_nobody += 1
    }
  }

  expect for_one > 50 and for_two > 50 and for_nobody > 50 and as_in_turns > 50
}

// Leaves out the order of the needs and of their directions.
fn meaning(advice: Newcomer) -> List<List<Text>> {
  advice.needs.map(need => need.map(direction => "{direction}").sorted()).sorted()
}

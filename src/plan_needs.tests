import random
import ./bookings { Interpreter }
import ./fit { judge }
import ./model
import ./samples { asl, english, joined, meeting, one_way, person }
import ./staffing

test "by the model, an applicant gives everyone their plans exactly when they meet every need" {
  var rng = random.new(10), mended = 0, unfit = 0, hopeless = 0
  for _ in 0..400 {
    booking = model.busy_booking(edit rng)
    needs = needs_of_plans(booking, staffing.usable_links(booking))
    expect needs.is_empty() == model.has_all_plans(booking)
    if needs.is_empty() { continue }

    possible = model.all_directions(model.languages_in(booking))
    for percent in [20, 40, 60, 100] {
      applicant = Interpreter {
        name: "New",
        directions: model.some_of(edit rng, possible, percent),
      }

      is_fit = needs.all(need => need.any(direction => applicant.directions.has(direction)))
      expect model.has_all_plans(joined(booking, applicant)) == is_fit

      if is_fit { mended += 1 } else if needs.has([]) { hopeless += 1 } else { unfit += 1 }
    }
  }

  expect mended > 100 and unfit > 100 and hopeless > 100
}

test "two people are described just where one chain would do, and anything else is for one person" {
  var rng = random.new(12), for_one = 0, for_two = 0, for_nobody = 0, as_in_turns = 0
  for round in 0..600 {
    booking = if round % 2 == 0 {
      model.busy_booking(edit rng)
    } else {
      model.random_booking(edit rng)
    }

    advice = judge(booking).newcomer else continue
    in_turns = judge(Booking { ..booking, take_turns: true }).newcomer
    directions = model.all_directions(model.languages_in(booking))
    polyglot = Interpreter { name: "New", directions, credentials: ["certified", "medical"] }
    if model.passes(joined(booking, polyglot)) {
      expect advice.is_possible() and not advice.needs_partner
      for_one += 1
      if in_turns is some(other) and meaning(other) == meaning(advice) {
        expect advice == other
        as_in_turns += 1
      }
    } else if model.may_advise_two(booking) {
      expect advice.needs_partner and advice == in_turns
      for_two += 1
    } else {
      expect advice.needs == [[]] and not advice.needs_partner
      for_nobody += 1
    }
  }

  expect for_one > 50 and for_two > 50 and for_nobody > 50 and as_in_turns > 50
}

// Leaves out the order of the needs and of their directions.
fn meaning(advice: Newcomer) -> List<List<Text>> {
  advice.needs.map(need => need.map(direction => "{direction}").sorted()).sorted()
}

test "a need has every direction that would do, even among more than are offered at once" {
  signed = List.filled_by(9, i => Language { modality: :signed, name: "S{i}" })
  team = signed.map(own => one_way("I{own.name}", english, own))
  people = [person("Doc", english), Participant { ..person("Pat", english), understands: [asl] }]
  booking = meeting(people, team)
  expected = ([english] + signed).map(from => Direction { from, to: asl })
  expect needs_of_plans(booking, staffing.usable_links(booking)) == [expected]

  // Now each of those languages can lead on to others, which makes about a hundred directions to
  // try.
  onward = Interpreter { name: "Bo", directions: model.all_directions(signed) }
  crowded = joined(booking, onward)
  expect needs_of_plans(crowded, staffing.usable_links(crowded)) == [expected]
}

import random
import ./bookings { Interpreter }
import ./draws
import ./model
import ./samples { asl, english, joined, meeting, one_way, person }
import ./staffing

test "by the model, an applicant gives everyone their plans exactly when they meet every need" {
  var rng = random.new(10), mended = 0, unfit = 0, hopeless = 0
  for _ in 0..400 {
    booking = draws.busy_booking(edit rng)
    needs = needs_of_plans(booking, staffing.usable_links(booking))
    expect needs.is_empty() == model.has_all_plans(booking)
    if needs.is_empty() { continue }

    possible = draws.all_directions(draws.languages_in(booking))
    for percent in [20, 40, 60, 100] {
      applicant = Interpreter {
        name: "New",
        directions: draws.some_of(edit rng, possible, percent),
      }

      is_fit = needs.all(need => need.any(direction => applicant.directions.has(direction)))
      expect model.has_all_plans(joined(booking, applicant)) == is_fit

      if is_fit { mended += 1 } else if needs.has([]) { hopeless += 1 } else { unfit += 1 }
    }
  }

  expect mended > 100 and unfit > 100 and hopeless > 100
}

test "a need has every direction that would do, even among more than are offered at once" {
  signed = List.filled_by(9, i => Language { modality: :signed, name: "S{i}" })
  team = signed.map(own => one_way("I{own.name}", english, own))
  people = [person("Doc", english), Participant { ..person("Pat", english), understands: [asl] }]
  booking = meeting(people, team)
  expected = ([english] + signed).map(from => Direction { from, to: asl })
  expect needs_of_plans(booking, staffing.usable_links(booking)) == [expected]

  // Now each of those languages can lead on to others, which makes about a hundred directions to
  // try.
  onward = Interpreter { name: "Bo", directions: draws.all_directions(signed) }
  crowded = joined(booking, onward)
  expect needs_of_plans(crowded, staffing.usable_links(crowded)) == [expected]
}

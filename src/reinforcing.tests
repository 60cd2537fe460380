import random
import ./bookings { Interpreter }
import ./model
import ./samples { joined }
import ./staffing

test "by the model, an applicant gives everyone their plans exactly when they meet every need" {
  var rng = random.new(10), mended = 0, unfit = 0, hopeless = 0
  for _ in 0..400 {
    booking = model.busy_booking(edit rng)
    needs = needs_of_plans(booking, staffing.usable_links(booking))
    expect needs.is_empty() == model.has_all_plans(booking)
    if needs.is_empty() { continue }

    possible = model.all_directions(model.languages_in(booking))
    for percent in [20, 40, 60, 100] {
      applicant = Interpreter {
        name: "New",
        directions: model.some_of(edit rng, possible, percent),
      }

      is_fit = needs.all(need => need.any(direction => applicant.directions.has(direction)))
      expect model.has_all_plans(joined(booking, applicant)) == is_fit

      if is_fit { mended += 1 } else if needs.has([]) { hopeless += 1 } else { unfit += 1 }
    }
  }

  expect mended > 100 and unfit > 100 and hopeless > 100
}

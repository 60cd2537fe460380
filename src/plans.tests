import random
import ./draws
import ./model
import ./samples { asl, bsl, english, link, spanish, tactile_asl }

const signing = link("Ana", english, asl)
const touching = link("Bo", english, tactile_asl)

test "chains may share a link that can be seen or heard" {
  expect is_simultaneous([[], [signing], [signing], [signing, link("Dee", asl, bsl)]])
}

test "an interpreter has one direction" {
  other = each(link("Ana", english, bsl), link("Ana", spanish, asl))
  expect not is_simultaneous([[signing], [other]])
}

test "a link into a tactile language reaches one listener, or one colleague" {
  relayed: Chain = [touching, link("Cy", tactile_asl, asl)]
  expect is_simultaneous([relayed, relayed])
  expect not is_simultaneous([[touching], [touching]])
  expect not is_simultaneous([[touching], relayed])
  expect not is_simultaneous([relayed, [touching, link("Dee", tactile_asl, asl)]])
}

test "chains are simultaneous exactly when the model has them go together" {
  var rng = random.new(4), together = 0, apart = 0
  for _ in 0..1000 {
    booking = draws.random_booking(edit rng)
    plan = booking.participants.filter_map(listener => {
      chains = model.all_chains(booking, booking.participants[0], listener)
      if chains.is_empty() { none } else { chains[rng.below(chains.size)] }
    })

    expected = model.can_choose(plan.map(chain => [chain]))
    expect is_simultaneous(plan) == expected
    if expected { together += 1 } else { apart += 1 }
  }

  expect together > 100 and apart > 100
}

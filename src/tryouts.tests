import random
import ./draws
import ./model

test "any team from the roster gets the model's verdict, whoever was proposed" {
  var rng = random.new(14), passed = 0, failed = 0
  for round in 0..2000 {
    drawn = draws.busy_or_random(edit rng, round)
    booking = Booking { ..drawn, take_turns: rng.below(3) == 0 }
    team = draws.some_of(edit rng, booking.interpreters.map(interpreter => interpreter.name), 85)
    expected = model.passes(Booking { ..booking, team })
    expect Tryout(Booking { ..booking, team: [] }).passes(team) == expected
    if expected { passed += 1 } else { failed += 1 }
  }

  expect passed > 200 and failed > 200
}

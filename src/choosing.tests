import random
import ./bookings { Participant }
import ./draws
import ./model
import ./samples { asl, both_ways, bsl, english, meeting, one_way, tactile_asl, visit }
import ./staffing

fn to_book(booking: Booking) -> List<Name>? {
  names_at(booking, try fewest_to_book(Tryout(booking), [], staffing.bookable(booking)))
}

// Pat signs and Doc speaks English, and nobody is proposed yet.
fn visit_with_roster(roster: [Interpreter]) -> Booking {
  Booking { ..visit(asl, roster), team: [] }
}

test "one person late in the roster is booked before two early ones" {
  halves = [one_way("Ana", asl, english), one_way("Bo", english, asl)]
  expect to_book(visit_with_roster(halves)) == ["Ana", "Bo"]
  expect to_book(visit_with_roster(halves + [both_ways("Cy", asl, english)])) == ["Cy"]
}

test "someone who has the same directions as an earlier person can still be their partner" {
  roster = List.filled_by(3, i => both_ways("I{i}", asl, english))
  expect to_book(Booking { ..visit_with_roster(roster), minutes: 90 }) == ["I0", "I1"]
}

test "those who are chosen already count toward the team" {
  halves = [one_way("Ana", asl, english), one_way("Bo", english, asl)]
  tryout = Tryout(visit_with_roster(halves + [both_ways("Cy", asl, english)]))
  expect fewest_to_book(tryout, [1], [0, 2]) == [0]
  expect fewest_to_book(tryout, [2], [0, 1]) == []
}

test "nobody is added to a team that passes, and no choice is made if none would" {
  expect to_book(visit(asl, [both_ways("Ana", asl, english)])) == []
  expect to_book(visit_with_roster([both_ways("Ana", bsl, english)])) is none
  expect to_book(visit_with_roster([])) is none
}

test "a round trip through a language that nobody uses is booked if it reaches a second pair of hands" {
  people = List.filled_by(3, i => Participant {
    name: "P{i}",
    expresses: [english],
    understands: [if i == 0 { english } else { tactile_asl }],
  })

  roster = [
    one_way("Ana", english, tactile_asl),
    one_way("Bo", english, asl),
    one_way("Cy", tactile_asl, bsl),
    one_way("Dee", bsl, tactile_asl),
    one_way("Eve", bsl, tactile_asl),
  ]
  var booking = Booking { ..meeting(people, roster), team: [] }
  booking.rules.max_relay = 3
  expect to_book(booking) == ["Ana", "Cy", "Dee", "Eve"]
}

test "the choice is the one that the model finds by trying them all" {
  var rng = random.new(15), several = 0, hopeless = 0
  for _ in 0..400 {
    booking = draws.roster_booking(edit rng)
    choice = to_book(booking)
    expect choice == model.to_book(booking)

    if choice is none { hopeless += 1 }
    if (choice?.size else 0) >= 3 { several += 1 }
  }

  expect several > 20 and hopeless > 20
}

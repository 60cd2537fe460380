// Lemmas that add up what each route says into what the whole report says.
part of fit

proof fn overloads_exactly(
  booking: Booking,
  speaker: Participant,
  listener: Participant,
  route: Route,
  name: Name,
) {
  require is_right(booking, speaker, listener, route)
  claim route.overloads(name)
    == (route.is_required
      and route.chain is not none
      and not can_rest(booking, speaker, listener, name))

  if route.chain is some(chain) { prove route.shows(chain) }
  prove every rest in route.rests {
    if rest.relief is some(relief) { route.shows(relief) }
  }
}

proof fn overloaded_exactly(booking: Booking, traced: [Route], name: Name) {
  require has_every_route(booking, traced)
  require every route in traced { is_right_for_its_pair(booking, route) }
  claim (any route in traced { route.overloads(name) }) == is_overloaded(booking, name)

  prove every speaker in booking.participants {
    every listener in booking.participants {
      every route in traced {
        if is_right(booking, speaker, listener, route) {
          route.overloads(name)
            == (is_required_pair(booking, speaker.name, listener.name)
              and is_supported(booking, speaker, listener)
              and not can_rest(booking, speaker, listener, name))
        }
      }
    }
  } by {
    overloads_exactly(booking, speaker, listener, route, name)
  }
}

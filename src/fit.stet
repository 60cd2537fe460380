// The library's entry point: judges whether a team lets everyone understand everyone else.
import ./bookings { Booking }
import ./chains { Link }
import ./recruiting { Newcomer }
import ./routes { Route, trace_route }
import ./staffing { SetAside }
import ./names { Name }

pub data Report {
  set_aside: List<SetAside>,
  routes: List<Route>,  // There's one from each participant to each other one, required or not.
  newcomer: Newcomer?,  // This is none if the team passes.
}

// Fails with a Mistake if the booking has no clear meaning.
pub fn judge(booking: Booking) -> Report {
  booking.validate()
  links = staffing.usable_links(booking)
  traced = trace_routes(booking, links)
  newcomer = recruiting.newcomer_for(booking, links, traced)
  Report { set_aside: staffing.set_aside(booking), routes: traced, newcomer }
}

fn trace_routes(booking: Booking, links: [Link]) -> List<Route> {
  var traced = List<Route>()
  for speaker in booking.participants {
    for listener in booking.participants {
      if speaker.name != listener.name {
        traced.push(trace_route(booking, links, speaker, listener))
      }
    }
  }

  traced
}

pub fn Report.passes(self) -> Bool { not @routes.any(route => route.fails_team()) }

// Lists the speaker and the listener of each required route that has no chain.
pub fn Report.unsupported(self) -> List<(Name, Name)> {
  @routes.filter(route => route.is_unsupported()).map(route => (route.speaker, route.listener))
}

// Lists each interpreter who needs a rest partner and has none, on some required route. They're
// sorted, so that the order doesn't depend on which of two equal chains was found.
pub fn Report.overloaded(self) -> List<Name> {
  Set.of(@routes.flat_map(route => route.overloaded())).keys().sorted()
}

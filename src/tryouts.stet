// Tells whether other teams would pass at the same appointment, without the cost of a report.
import ./bookings { Booking }
import ./chains { Goal, Link, shortest_chain }
import ./names { Name }
import ./planning { find_plan }
import ./plans { Speech }
import ./reinforcing { speeches_in }
import ./routes { plan_rests, while_resting }
import ./speaking { all_tired_by, is_listening }
import ./staffing

// What's the same for every team.
pub type Tryout {
  pub readonly booking: Booking,
  links: List<Link>,  // These are for the whole roster, less those who may not work.
  tasks: Tasks,
}

type Tasks = in_turns(List<Goal>) | at_once(List<Speech>)

pub fn Tryout.new(booking: Booking) -> Tryout {
  roster = booking.interpreters.map(interpreter => interpreter.name)
  Tryout {
    booking,
    links: staffing.usable_links(Booking { ..booking, team: roster }),
    tasks: if booking.take_turns {
      :in_turns(goals_in(booking))
    } else {
      :at_once(speeches_in(booking))
    },
  }
}

// Lists each different goal of a required route once.
fn goals_in(booking: Booking) -> List<Goal> {
  var goals = Set<Goal>()
  for speaker in booking.participants {
    for listener in booking.participants {
      if not is_listening(booking, speaker, listener) { continue }
      goals.add(Goal {
        sources: copy speaker.expresses,
        targets: listener.understands,
        max_links: booking.rules.max_relay,
      })
    }
  }

  goals.keys()
}

pub fn Tryout.passes(self, team: List<Name>) -> Bool {
  links = @links.filter(link => team.has(link.interpreter))
  match @tasks {
    :in_turns(goals) => goals.all(goal => has_chains(@booking, links, goal))
    :at_once(speeches) => speeches.all(speech => has_plans(@booking, links, speech))
  }
}

// True if there's a chain, and still is one while any one interpreter rests.
fn has_chains(booking: Booking, links: [Link], goal: Goal) -> Bool {
  chain = shortest_chain(links, goal) else return false
  plan_rests(booking, links, goal, chain).all(rest => rest.relief is not none)
}

// True if there's a plan, and still is one while any one interpreter rests.
fn has_plans(booking: Booking, links: [Link], speech: Speech) -> Bool {
  usual = find_plan(links, speech) else return false
  all_tired_by(booking, usual)
    .all(name => find_plan(while_resting(booking, links, name), speech) is not none)
}

// Tells whether other teams would pass at the same appointment, without the cost of a report.
part proofs/tryouts

import ./bookings { Booking, Participant }
import ./chains { Chain, Goal, Link, is_chain, shortest_chain }
import ./goals { are_goals_of, goal_for, goals_in }
import ./languages { Direction }
import ./names { Name }
import ./planning { find_plan }
import ./plans { Plan, Speech, is_solvable }
import ./promises {
  are_all_allowed_links, can_rest, gives_rest, has_every_plan, has_plan, has_plan_to_rest,
  is_offered, is_qualified, is_served, must_reach, spares, team_works,
}
import ./fit { anyone_can_rest }
import ./relevance { directions_on_the_way, is_on_the_way, may_be_needed }
import ./relieving { can_relieve, resting_plans }
import ./routes { plan_rests, while_resting }
import ./speaking { all_tired_by, plans_match }
import ./speeches { are_speeches_of, is_speech_of, speeches_in }
import ./staffing
import ./teams { has_all_useful, works_with }

// What's the same for every team.
pub type Tryout {
  pub readonly booking: Booking,
  pub readonly links: List<Link>,  // These are for the whole roster, less those who may not work.
  tasks: Tasks,
}
  claim every link: Link { @links.has(link) == is_offered(@booking, link) }
  claim are_tasks_of(@booking, @tasks)

type Tasks = in_turns(List<Goal>) | at_once(List<Speech>)

pub fn Tryout.new(booking: Booking) -> Tryout {
  claim if booking.rules.subjects.has(booking.subject) { succeeds }
  claim if succeeds { identical(result.booking, booking) }

  roster = booking.interpreters.map(interpreter => interpreter.name)
  Tryout {
    booking,
    links: staffing.usable_links(Booking { ..booking, team: roster }),
    tasks: if booking.take_turns {
      :in_turns(goals_in(booking))
    } else {
      :at_once(speeches_in(booking))
    },
  }
}

pub fn Tryout.useful_directions(self) -> Set<Direction> {
  claim has_all_useful(@booking, result)

  goals = goals_in(@booking)
  var useful = Set<Direction>()
  for at, goal in goals {
    invariant has_all_on_the_way(useful, @links, goals[..at])

    useful.extend(directions_on_the_way(@links, goal))
  }

  proof others_are_no_use(@booking, @links, goals, useful)
  useful
}

pub fn Tryout.passes(self, team: List<Name>) -> Bool {
  claim result == works_with(@booking, team)

  links = @links.filter(link => team.has(link.interpreter))
  proof tasks_decide(@booking, Booking { ..@booking, team }, links, @tasks)
  match @tasks {
    :in_turns(goals) => goals.all(goal => has_chains(@booking, links, goal))
    :at_once(speeches) => speeches.all(speech => has_plans(@booking, links, speech))
  }
}

// True if there's a chain, and still is one while any one interpreter rests.
fn has_chains(booking: Booking, links: [Link], goal: Goal) -> Bool {
  claim result == can_meet(booking, links, goal)

  chain = shortest_chain(links, goal) else return false
  plan_rests(booking, links, goal, chain).all(rest => rest.relief is not none)
}

// True if there's a plan, and still is one while any one interpreter rests.
fn has_plans(booking: Booking, links: [Link], speech: Speech) -> Bool {
  claim result == can_carry(booking, links, speech)

  usual = find_plan(links, speech) else return false
  all_tired_by(booking, usual).all(name => has_relief(booking, links, speech, name))
}

fn has_relief(booking: Booking, links: [Link], speech: Speech, resting: Name) -> Bool {
  claim result == can_relieve(booking, links, speech, resting)

  remaining = while_resting(booking, links, resting)
  proof resting_plans(booking, links, speech, resting, remaining)
  find_plan(remaining, speech) is not none
}

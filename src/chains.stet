// Finds a chain of interpretation from what one person expresses to what another understands.
import ./languages { Direction, Language }
import ./names { Name }

// One interpreter, working in one direction.
pub data Link { interpreter: Name, direction: Direction }

// A chain runs from the speaker to the listener. It's empty if they share a language.
pub type Chain = List<Link>

// What a chain has to do: get from any of the sources to any of the targets.
pub data Goal { sources: List<Language>, targets: List<Language>, max_links: Int }

// A walk is like a chain, except that it may use an interpreter twice. The shortest walk is quick
// to find, and is nearly always a chain. If it does give someone two links, then a chain has to do
// without the first of them, or else without the rest of that person's links, so this tries both.
pub fn shortest_chain(links: [Link], goal: Goal) -> Chain? {
  walk = try shortest_walk(links, goal)
  if walk.size > goal.max_links { return none }
  clash = first_clash(walk) else return walk

  dropped = shortest_chain(links.filter(link => link != clash), goal)
  if dropped is some(chain) and chain.size == walk.size { return chain }
  kept = shortest_chain(
    links.filter(link => link == clash or link.interpreter != clash.interpreter),
    goal,
  )
  shorter(dropped, kept)
}

// Finds a link whose interpreter also works a later one.
fn first_clash(walk: [Link]) -> Link? {
  for i, link in walk {
    if walk[i + 1..].any(later => later.interpreter == link.interpreter) { return link }
  }

  none
}

fn shorter(take first: Chain?, take second: Chain?) -> Chain? {
  if first is some(a) and second is some(b) and b.size < a.size {
    second
  } else {
    first else second
  }
}

fn shortest_walk(links: [Link], goal: Goal) -> List<Link>? {
  walks = walks_to(goal.targets, links)
  goal.sources.filter_map(source => walks.get(source)).min_by(walk => walk.size)
}

// Finds a shortest walk to a target from each language that has one.
fn walks_to(targets: [Language], links: [Link]) -> Map<Language, List<Link>> {
  var walks = Map<Language, List<Link>>()
  for target in targets { walks[target] = [] }

  loop {
    var is_settled = true
    for link in links {
      onward = walks.get(link.direction.to) else continue
      if walks.get(link.direction.from) is some(known) and known.size <= onward.size + 1 {
        continue
      }

      walks[link.direction.from] = [link] + onward
      is_settled = false
    }

    if is_settled { return walks }
  }
}

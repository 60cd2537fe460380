// Finds a chain of interpretation from what one person expresses to what another understands.
import ./languages { Direction, Language }
import ./names { Name }

// One interpreter, working in one direction.
pub data Link { interpreter: Name, direction: Direction }

// A chain runs from the speaker to the listener. It's empty if they share a language.
pub type Chain = List<Link>

// What a chain has to do: get from any of the sources to any of the targets.
pub data Goal { sources: List<Language>, targets: List<Language>, max_links: Int }
  where max_links >= 0

// Of the shortest chains, this picks the one with the earliest source, and then the earliest links.
pub fn shortest_chain(links: [Link], goal: Goal) -> Chain? {
  search = Search { links, goal, distances: distances_to(goal.targets, links) }
  for length in 0..min(goal.max_links, links.size) + 1 {
    if search.chain_of(length) is some(chain) { return chain }
  }

  none
}

// Counts the fewest links from each language to a target, and leaves out those that reach none.
// A count may use an interpreter twice, so it's only a lower bound on the length of a chain.
fn distances_to(targets: [Language], links: [Link]) -> Map<Language, Int> {
  var distances = Map<Language, Int>()
  for target in targets { distances[target] = 0 }

  loop {
    var is_settled = true
    for link in links {
      onward = distances.get(link.direction.to) else continue
      if distances.get(link.direction.from) is some(known) and known <= onward + 1 { continue }
      distances[link.direction.from] = onward + 1
      is_settled = false
    }

    if is_settled { return distances }
  }
}

// Nobody may appear twice in a chain, so the best way into a language depends on who's needed after
// it. That's why this backtracks, where an ordinary shortest-path search would miss chains.
type Search { links: [Link], goal: read Goal, distances: Map<Language, Int> }

fn Search.chain_of(self, length: Size) -> Chain? {
  for source in @goal.sources {
    if @complete([], source, length) is some(chain) { return chain }
  }

  none
}

// Adds exactly `left` more links to a chain that has brought the message as far as `language`.
fn Search.complete(self, begun: [Link], language: Language, left: Size) -> Chain? {
  if left == 0 {
    return if @goal.targets.has(language) { begun } else { none }
  }

  distance = try @distances.get(language)
  if distance > left { return none }

  for link in @links {
    if link.direction.from != language or not may_follow(begun, link) { continue }
    if @complete(begun + [link], link.direction.to, left - 1) is some(chain) { return chain }
  }

  none
}

// Going back to an earlier language could only make a chain longer, so that's skipped too.
fn may_follow(begun: [Link], next: Link) -> Bool {
  begun.all(
    link => link.interpreter != next.interpreter and link.direction.from != next.direction.to
  )
}

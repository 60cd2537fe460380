// Finds a chain of interpretation from what one person expresses to what another understands.
import ./languages { Direction, Language }
import ./names { Name }

// One interpreter, working in one direction.
pub data Link { interpreter: Name, direction: Direction }

// A chain runs from the speaker to the listener. It's empty if they share a language.
pub type Chain = List<Link>

// What a chain has to do: get from any of the sources to any of the targets.
pub data Goal { sources: List<Language>, targets: List<Language>, max_links: Int }

// Each link takes the message in the very language that the one before left it in, and the last
// leaves it in a target.
pub spec fn is_walk(walk: [Link], source: Language, targets: [Language]) -> Bool {
  if walk.size == 0 { return targets.has(source) }
  walk[0].direction.from == source
    and targets.has(walk[walk.size - 1].direction.to)
    and every i in 1..walk.size { walk[i - 1].direction.to == walk[i].direction.from }
}

pub spec fn uses_nobody_twice(walk: [Link]) -> Bool {
  every i in 0..walk.size {
    every j in i + 1..walk.size { walk[i].interpreter != walk[j].interpreter }
  }
}

pub spec fn is_made_of(walk: [Link], links: [Link]) -> Bool {
  every link in walk { links.has(link) }
}

pub spec fn reaches(walk: [Link], goal: Goal) -> Bool {
  any source in goal.sources { is_walk(walk, source, goal.targets) }
}

pub spec fn is_chain(chain: [Link], links: [Link], goal: Goal) -> Bool {
  is_made_of(chain, links)
    and reaches(chain, goal)
    and uses_nobody_twice(chain)
    and chain.size <= goal.max_links
}

// The link, with one interpreter's name changed to another's.
pub spec fn renamed(link: Link, from: Name, to: Name) -> Link {
  if link.interpreter == from { Link { ..link, interpreter: to } } else { link }
}

pub spec fn renamed_chain(chain: [Link], from: Name, to: Name) -> [Link] {
  chain.map(link => renamed(link, from, to))
}

// A walk is like a chain, except that it may use an interpreter twice. The shortest walk is quick
// to find, and is nearly always a chain. If it does give someone two links, then a shortest chain
// does without one of them, or else without that link's rivals, so this tries both.
pub fn shortest_chain(links: [Link], goal: Goal) -> Chain? {
  claim if result is some(chain) { is_chain(chain, links, goal) }
  claim every other: Chain {
    if is_chain(other, links, goal) { result is some(chain) and chain.size <= other.size }
  }

  decreases links.size

  walk = try shortest_walk(links, goal)
  if walk.size > goal.max_links { return none }
  clash = pick_clash(walk) else return walk

  // Both searches have fewer links, since each leaves out one of the two that clash.
  prove links.has(clash)
  proof shortest_repeats_no_link(links, goal, walk)

  dropped = shortest_chain(links.filter(link => link != clash), goal)
  if dropped is some(chain) and chain.size == walk.size { return chain }
  kept =
    shortest_chain(links.filter(link => link == clash or not are_rivals(link, clash, goal)), goal)

  // One of the two searches covers each chain without rivals, and any other can be cut down to one.
  prove every other: Chain {
    if is_chain(other, links, goal) and has_no_rivals(other, goal) {
      (if other.has(clash) { kept } else { dropped }) is some(chain) and chain.size <= other.size
    }
  }

  prove every other: Chain {
    if is_chain(other, links, goal) { has_direct_chain(links, goal, other.size) }
  } by {
    rivals_can_be_skipped(links, goal, other)
  }

  shorter(dropped, kept)
}

// No shortest chain has both links, since it would use someone twice or could skip a part.
fn are_rivals(a: Link, b: Link, goal: Goal) -> Bool {
  a.interpreter == b.interpreter
    or a.direction.from == b.direction.from
    or a.direction.to == b.direction.to
    or goal.sources.has(a.direction.from) and goal.sources.has(b.direction.from)
    or goal.targets.has(a.direction.to) and goal.targets.has(b.direction.to)
}

// Finds a link whose interpreter also works another. One at an end of the walk is best, since
// keeping it rules out every other way to begin or end.
fn pick_clash(walk: [Link]) -> Link? {
  claim if result is none { uses_nobody_twice(walk) }
  claim if result is some(clash) {
    any i in 0..walk.size {
      walk[i] == clash
        and any j in 0..walk.size { j != i and walk[j].interpreter == clash.interpreter }
    }
  }

  last = try walk.last()
  if walk[..walk.size - 1].any(earlier => earlier.interpreter == last.interpreter) { return last }
  for i, link in walk {
    if walk[i + 1..].any(later => later.interpreter == link.interpreter) { return link }
  }

  none
}

fn shorter(take first: Chain?, take second: Chain?) -> Chain? {
  if first is some(a) and second is some(b) and b.size < a.size {
    second
  } else {
    first else second
  }
}

fn shortest_walk(links: [Link], goal: Goal) -> List<Link>? {
  claim if result is some(walk) { is_made_of(walk, links) and reaches(walk, goal) }
  claim every other: List<Link> {
    if is_made_of(other, links) and reaches(other, goal) {
      result is some(walk) and walk.size <= other.size
    }
  }

  walks = walks_to(goal.targets, links)
  prove every other: List<Link> {
    every source in goal.sources {
      if is_made_of(other, links) and is_walk(other, source, goal.targets) {
        has_within(walks, source, other.size)
      }
    }
  } by {
    settled_is_shortest(walks, goal.targets, links, other, source)
  }

  goal.sources.filter_map(source => walks.get(source)).min_by(walk => walk.size)
}

type Walks = Map<Language, List<Link>>

// Finds a shortest walk to a target from each language that has one.
fn walks_to(targets: [Language], links: [Link]) -> Walks {
  claim are_walks(result, targets, links) and are_settled(result, targets, links)

  var walks = Walks()
  for target in targets { walks[target] = [] }

  loop {
    // Each entry is always a real walk. A pass that changes nothing shows that it's a shortest one.
    invariant are_walks(walks, targets, links)
    invariant every target in targets { has_within(walks, target, 0) }
    decreases (unreached(walks, links), total_size(walks))

    spec before = walks
    var is_settled = true
    for at, link in links {
      // A pass that has changed nothing has found no shortcut, and any other has made progress.
      invariant if is_settled {
        every done in links[..at] { is_no_shortcut(walks, done) }
      }

      invariant if is_settled { identical(walks, before) } else { improves(walks, before, links) }

      onward = walks.get(link.direction.to) else continue
      if walks.get(link.direction.from) is some(known) and known.size <= onward.size + 1 {
        continue
      }

      walks[link.direction.from] = [link] + onward
      is_settled = false
    }

    if is_settled { return walks }
  }
}

spec fn unreached(walks: Walks, links: [Link]) -> Int {
  links.count(link => not walks.has(link.direction.from))
}

spec fn total_size(walks: Walks) -> Int { walks.values().sum(walk => walk.size) }

// Another language has a walk, or else the walks are shorter.
spec fn improves(walks: Walks, before: Walks, links: [Link]) -> Bool {
  unreached(walks, links) < unreached(before, links)
    or unreached(walks, links) == unreached(before, links)
      and total_size(walks) < total_size(before)
}

spec fn are_walks(walks: Walks, targets: [Language], links: [Link]) -> Bool {
  every source, walk in walks { is_walk(walk, source, targets) and is_made_of(walk, links) }
}

spec fn has_within(walks: Walks, source: Language, size: Int) -> Bool {
  walks.get(source) is some(walk) and walk.size <= size
}

spec fn is_no_shortcut(walks: Walks, link: Link) -> Bool {
  onward = walks.get(link.direction.to) else return true
  has_within(walks, link.direction.from, onward.size + 1)
}

spec fn are_settled(walks: Walks, targets: [Language], links: [Link]) -> Bool {
  (every target in targets { has_within(walks, target, 0) })
    and every link in links { is_no_shortcut(walks, link) }
}

proof fn settled_is_shortest(
  walks: Walks,
  targets: [Language],
  links: [Link],
  other: [Link],
  source: Language,
) {
  require are_settled(walks, targets, links)
  claim if is_made_of(other, links) and is_walk(other, source, targets) {
    has_within(walks, source, other.size)
  }

  if other.size > 0 {
    settled_is_shortest(walks, targets, links, other[1..], other[0].direction.to)
  }
}

// A walk that took the same link twice could skip from the first time to the second.
proof fn shortest_repeats_no_link(links: [Link], goal: Goal, walk: Chain) {
  require is_made_of(walk, links), reaches(walk, goal)
  require every other: Chain {
    if is_made_of(other, links) and reaches(other, goal) { walk.size <= other.size }
  }

  claim every i in 0..walk.size {
    every j in i + 1..walk.size { walk[i] != walk[j] }
  } by {
    if walk[i] == walk[j] {
      skipping = walk[..i] + walk[j..]
      prove every source in goal.sources {
        if is_walk(walk, source, goal.targets) { is_walk(skipping, source, goal.targets) }
      }
    }
  }
}

spec fn has_no_rivals(chain: [Link], goal: Goal) -> Bool {
  every i in 0..chain.size {
    every j in i + 1..chain.size { not are_rivals(chain[i], chain[j], goal) }
  }
}

spec fn has_direct_chain(links: [Link], goal: Goal, max_size: Int) -> Bool {
  any chain: Chain {
    is_chain(chain, links, goal) and has_no_rivals(chain, goal) and chain.size <= max_size
  }
}

// Cutting out the part that one of two rivals could skip leaves a shorter chain.
proof fn rivals_can_be_skipped(links: [Link], goal: Goal, chain: Chain) {
  claim if is_chain(chain, links, goal) { has_direct_chain(links, goal, chain.size) }
  decreases chain.size

  prove every i in 0..chain.size {
    every j in i + 1..chain.size {
      if is_chain(chain, links, goal) and are_rivals(chain[i], chain[j], goal) {
        has_direct_chain(links, goal, chain.size)
      }
    }
  } by {
    rivals_can_be_skipped(links, goal, cut_short(chain, i, j, goal))
  }
}

spec fn cut_short(chain: [Link], i: Int, j: Int, goal: Goal) -> [Link] {
  require 0 <= i < j < chain.size
  claim result.size < chain.size and is_made_of(result, chain)
  claim if uses_nobody_twice(chain) { uses_nobody_twice(result) }
  claim if uses_nobody_twice(chain)
      and reaches(chain, goal)
      and are_rivals(chain[i], chain[j], goal) {
    reaches(result, goal)
  }

  if chain[i].direction.from == chain[j].direction.from { return chain[..i] + chain[j..] }
  if chain[i].direction.to == chain[j].direction.to { return chain[..i + 1] + chain[j + 1..] }
  if goal.sources.has(chain[j].direction.from) { chain[j..] } else { chain[..i + 1] }
}

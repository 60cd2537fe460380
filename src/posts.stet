// Reads the chains of a plan off the jobs, once they've all been filled.
import ./bookings { RelayLength }
import ./chains { Chain, Link, is_walk, uses_nobody_twice }
import ./drafts { Duty, suits }
import ./languages { Language }
import ./plans { Plan, Speech, is_chain_for, is_plan_for }
import ./promises { can_work_at_once }

// A job that has been filled.
pub data Post { duty: Duty, deadline: RelayLength, link: Link }

// Each post has someone of its own, who has something to work from.
pub spec fn are_complete(posts: [Post], links: [Link], speech: Speech) -> Bool {
  posts.all_distinct(post => post.link.interpreter)
    and (every post in posts { suits(post.link, post.duty, post.deadline, links, speech) })
    and every at in 0..posts.size { is_fed(posts, speech.sources, at) }
}

pub spec fn is_fed(posts: [Post], sources: [Language], at: Int) -> Bool {
  require 0 <= at < posts.size

  sources.has(posts[at].link.direction.from)
    or any feeder in 0..posts.size { feeds(posts, feeder, at) }
}

pub spec fn feeds(posts: [Post], feeder: Int, at: Int) -> Bool {
  0 <= feeder < posts.size
    and 0 <= at < posts.size
    and posts[feeder].deadline < posts[at].deadline
    and posts[feeder].link.direction.to == posts[at].link.direction.from
    and if posts[at].link.direction.from.is_tactile() {
      posts[feeder].duty is :feed(fed) and fed == at
    } else {
      posts[feeder].duty == :share(posts[at].link.direction.from)
    }
}

pub spec fn has_post(posts: [Post], speech: Speech, listener: Size) -> Bool {
  some(some(targets)) = speech.audience.get(listener) else return true
  any post in posts { post.duty.serves(listener, targets) }
}

pub fn feeder_of(posts: [Post], at: Size) -> Size? {
  require at < posts.size
  claim if result is some(feeder) { feeds(posts, feeder, at) }
  claim if result is none {
    every feeder in 0..posts.size { not feeds(posts, feeder, at) }
  }

  from = posts[at].link.direction.from
  duty: Duty = if from.is_tactile() { :feed(at) } else { :share(from) }
  posts.find_where(
    post => post.deadline < posts[at].deadline
      and post.duty == duty
      and post.link.direction.to == from
  )
}

pub fn plan_of(posts: [Post], links: [Link], speech: Speech) -> Plan {
  proved require are_complete(posts, links, speech)
  proved require every listener in 0..speech.audience.size { has_post(posts, speech, listener) }
  claim is_plan_for(result, links, speech)

  plan = List.filled_by(speech.audience.size, listener => chain_to(posts, links, speech, listener))
  proof duties_keep_chains_apart(posts, plan)
  plan
}

fn chain_to(posts: [Post], links: [Link], speech: Speech, listener: Size) -> Chain {
  require listener < speech.audience.size
  proved require are_complete(posts, links, speech), has_post(posts, speech, listener)
  claim is_chain_for(result, links, speech, listener) and keeps_to_duties(posts, result, listener)

  targets = speech.audience[listener] else return []
  var paths = List<List<Size>>()
  for at, post in posts {
    invariant every path in paths {
      is_path(posts, speech.sources, path)
        and posts[path[path.size - 1]].duty.serves(listener, targets)
    }

    invariant paths.size > 0
      or every done in posts[..at] { not done.duty.serves(listener, targets) }

    if post.duty.serves(listener, targets) { paths.push(path_to(posts, speech.sources, at)) }
  }

  path = paths.min_by(each => each.size) else panic("every listener is served")
  chain = path.map(at => posts[at].link)
  proof path_is_a_chain(posts, links, speech, listener, path, chain)
  chain
}

// Lists the posts that the speech passes through, up to this one.
fn path_to(posts: [Post], sources: [Language], at: Size) -> List<Size> {
  require at < posts.size
  proved require every post in 0..posts.size { is_fed(posts, sources, post) }
  claim is_path(posts, sources, result) and result[result.size - 1] == at
  claim terminates
  decreases posts[at].deadline

  if sources.has(posts[at].link.direction.from) { return [at] }
  feeder = feeder_of(posts, at) else panic("every post has something to work from")

  // allow(deep-input): each level is another member of the team.
  path_to(posts, sources, feeder) + [at]
}

// The deadlines rise along a path, so it has no post twice and is no longer than its last deadline.
spec fn is_path(posts: [Post], sources: [Language], path: [Size]) -> Bool {
  path.size > 0
    and (every p in 0..path.size { path[p] < posts.size and p < posts[path[p]].deadline })
    and sources.has(posts[path[0]].link.direction.from)
    and (every p in 1..path.size { feeds(posts, path[p - 1], path[p]) })
    and every p in 0..path.size {
      every q in p + 1..path.size { posts[path[p]].deadline < posts[path[q]].deadline }
    }
}

// Each link is a post's, and one into a tactile language goes to whom that post is for.
spec fn keeps_to_duties(posts: [Post], chain: [Link], listener: Int) -> Bool {
  every p in 0..chain.size {
    any at in 0..posts.size { is_post_of(posts, at, chain, p, listener) }
  }
}

spec fn is_post_of(posts: [Post], at: Int, chain: [Link], p: Int, listener: Int) -> Bool {
  require 0 <= at < posts.size, 0 <= p < chain.size

  posts[at].link == chain[p]
    and if chain[p].direction.to.is_tactile() {
      match posts[at].duty {
        :share(_) => false
        :reach(reached) => p + 1 == chain.size and reached == listener
        :feed(fed) => p + 1 < chain.size and fed < posts.size and posts[fed].link == chain[p + 1]
      }
    }
}

proof fn path_is_a_chain(
  posts: [Post],
  links: [Link],
  speech: Speech,
  listener: Size,
  path: [Size],
  chain: [Link],
) {
  require are_complete(posts, links, speech), is_path(posts, speech.sources, path)
  require speech.audience.get(listener) is some(some(targets))
    and posts[path[path.size - 1]].duty.serves(listener, targets)
  require chain.size == path.size, every p in 0..path.size { chain[p] == posts[path[p]].link }
  claim is_chain_for(chain, links, speech, listener), keeps_to_duties(posts, chain, listener)

  prove uses_nobody_twice(chain)
  prove is_walk(chain, chain[0].direction.from, speech.audience[listener] else [])
  prove every p in 0..chain.size { is_post_of(posts, path[p], chain, p, listener) }
}

proof fn duties_keep_chains_apart(posts: [Post], plan: [Chain]) {
  require posts.all_distinct(post => post.link.interpreter)
  require every listener, chain in plan { keeps_to_duties(posts, chain, listener) }
  claim can_work_at_once(plan)
}

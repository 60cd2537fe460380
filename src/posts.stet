// Reads the chains of a plan off the jobs, once they've all been filled.
import ./bookings { RelayLength }
import ./chains { Chain, Link }
import ./drafts { Duty }
import ./languages { Language }
import ./plans { Speech }

// A job that has been filled.
pub data Post { duty: Duty, deadline: RelayLength, link: Link }

pub fn feeder_of(posts: [Post], at: Size) -> Size? {
  from = posts[at].link.direction.from
  duty: Duty = if from.is_tactile() { :feed(at) } else { :share(from) }
  posts.find_where(
    post => post.deadline < posts[at].deadline
      and post.duty == duty
      and post.link.direction.to == from
  )
}

pub fn chain_to(posts: [Post], speech: Speech, listener: Size) -> Chain {
  targets = speech.audience[listener] else return []
  var paths = List<List<Size>>()
  for at, post in posts {
    if post.duty.serves(listener, targets) { paths.push(path_to(posts, speech.sources, at)) }
  }

  path = paths.min_by(each => each.size) else panic("every listener is served")
  path.map(at => posts[at].link)
}

// Lists the posts that the speech passes through, up to this one.
fn path_to(posts: [Post], sources: [Language], at: Size) -> List<Size> {
  claim terminates

  if sources.has(posts[at].link.direction.from) { return [at] }
  feeder = feeder_of(posts, at) else panic("every post has something to work from")

  // allow(deep-input): each level is another member of the team.
  path_to(posts, sources, feeder) + [at]
}

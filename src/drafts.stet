// What one branch of the search for a plan has decided, and the ways to decide more.
part proofs/drafts

import ./bookings { RelayLength }
import ./chains { Link }
import ./languages { Language }
import ./matching { Options }
import ./plans { Speech }

// One link into a language that can be seen or heard serves everyone. One into a tactile language
// is for a single listener, or for whoever has another job.
pub type Duty = share(Language) | reach(listener: Size) | feed(job: Size)

// A job's link may be no further along a chain than its deadline, counting from 1.
pub data Job { duty: Duty, deadline: RelayLength, options: Options }

// For each language that the speech might get into, it takes at least this many links.
pub type Distances = Map<Language, Int>

pub data Draft { jobs: List<Job>, distances: Frozen<Distances> }

// The link can be worked, and would do what the duty asks.
pub spec fn suits(link: Link, duty: Duty, deadline: Int, links: [Link], speech: Speech) -> Bool {
  links.has(link) and deadline <= speech.max_links and match duty {
    :share(language) => link.direction.to == language and not language.is_tactile()
    :reach(listener) =>
      speech.audience.get(listener) is some(some(targets)) and targets.has(link.direction.to)
    :feed(_) => true
  }
}

pub spec fn are_suitable(jobs: [Job], links: [Link], speech: Speech) -> Bool {
  every job in jobs {
    every link in job.options.value { suits(link, job.duty, job.deadline, links, speech) }
  }
}

// Each job keeps its place and its duty.
pub spec fn keeps_duties(before: [Job], after: [Job]) -> Bool {
  before.size <= after.size and every at, job in before { after[at].duty == job.duty }
}

// A search can't go on for ever, since each step adds a job or makes this smaller.
pub spec fn leeway(jobs: [Job]) -> Int { jobs.sum(job => job.deadline + job.options.value.size) }

pub fn Duty.serves(self, listener: Size, targets: [Language]) -> Bool {
  match self {
    :share(language) => targets.has(language)
    :reach(reached) => reached == listener
    :feed(_) => false
  }
}

// Lists the languages that the job might work from.
pub fn Job.inputs(self) -> List<Language> {
  claim every language: Language {
    result.has(language) == any link in @options.value { link.direction.from == language }
  }

  var inputs = List<Language>()
  for link in @options.value { inputs.push_unique(link.direction.from) }
  inputs
}

// Leaves out the languages that are more than max_links away.
pub fn distances_from(sources: [Language], links: [Link], max_links: RelayLength) -> Distances {
  claim are_settled(result, sources, links, max_links)

  var distances = Distances()
  for source in sources { distances[source] = 0 }

  for distance in 0..max_links {
    invariant are_settled(distances, sources, links, distance)
    invariant every _, known in distances { known <= distance }

    var is_growing = false
    for at, link in links {
      invariant are_settled(distances, sources, links, distance)
      invariant every _, known in distances {
        known <= distance or is_growing and known == distance + 1
      }

      invariant every done in links[..at] {
        if distances.get(done.direction.from) == distance { distances.has(done.direction.to) }
      }

      if distances.get(link.direction.from) == distance and not distances.has(link.direction.to) {
        distances[link.direction.to] = distance + 1
        is_growing = true
      }
    }

    if not is_growing { break }
  }

  distances
}

pub fn Draft.may_arrive(self, language: Language, max_links: Int) -> Bool {
  @distances.value.get(language) is some(distance) and distance <= max_links
}

// Adds a job that works into one of the languages. If there's one for that duty, it's hurried.
pub fn Draft.with_job(
  self,
  links: [Link],
  duty: Duty,
  into: [Language],
  deadline: RelayLength,
) -> Draft {
  claim is_with_job(self, result, links, duty, into, deadline)

  var jobs = copy @jobs
  if jobs.find_where(job => job.duty == duty) is some(at) {
    jobs[at] = @job_from(jobs[at].options.value, duty, into, min(deadline, jobs[at].deadline))
  } else {
    jobs.push(@job_from(links, duty, into, deadline))
  }

  Draft { jobs, distances: @distances }
}

// The options that are nearest the speaker come first, since they need the fewest other jobs.
fn Draft.job_from(self, links: [Link], duty: Duty, into: [Language], deadline: RelayLength) -> Job {
  claim is_job_from(self, result, links, duty, into, deadline)

  var options = links.filter(
    link => into.has(link.direction.to) and @may_arrive(link.direction.from, deadline - 1)
  )
  options.sort_by(link => @distances.value.get(link.direction.from) else 0)
  Job { duty, deadline, options: Frozen.of(options) }
}

// Supposes that the job works from one of the languages.
pub fn Draft.using(self, at: Size, languages: [Language]) -> Draft {
  require at < @jobs.size
  claim is_using(self, result, at, languages)

  var jobs = copy @jobs
  options = jobs[at].options.value.filter(link => languages.has(link.direction.from))
  jobs[at].options = Frozen.of(options)
  Draft { jobs, distances: @distances }
}

// Supposes that it can't. Then nor can any twin of it, since the two could swap their chains.
pub fn Draft.avoiding(self, at: Size, languages: [Language]) -> Draft {
  require at < @jobs.size
  claim is_avoiding(self, result, at, languages)

  jobs = List.filled_by(@jobs.size, other => {
    if other == at or are_twins(@jobs, at, other) {
      @jobs[other].without(languages)
    } else {
      @jobs[other]
    }
  })

  Draft { jobs, distances: @distances }
}

// True if nothing tells the two jobs apart, except which listener they reach.
fn are_twins(jobs: [Job], first: Size, second: Size) -> Bool {
  require first < jobs.size, second < jobs.size
  claim result == can_swap(jobs, first, second)

  jobs[first].duty is :reach(_)
    and jobs[second].duty is :reach(_)
    and jobs[first].deadline == jobs[second].deadline
    and jobs[first].options.value == jobs[second].options.value
    and not jobs.any(job => job.duty == :feed(first) or job.duty == :feed(second))
}

fn Job.without(self, languages: [Language]) -> Job {
  claim is_narrowed(self, result, languages, false)

  options = @options.value.filter(link => not languages.has(link.direction.from))
  Job { ..self, options: Frozen.of(options) }
}

// Supposes that it takes more than this many links to get into the language.
pub fn Draft.delaying(self, language: Language, links: Int) -> Draft {
  require links < Int.max_value()
  claim is_delaying(self, result, language, links)

  var distances = copy @distances.value
  distances[language] = links + 1
  jobs = @jobs.map(job => if job.deadline <= links + 1 { job.without([language]) } else { job })
  Draft { jobs, distances: Frozen.of(distances) }
}

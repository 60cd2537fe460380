// What one branch of the search for a plan has decided, and the ways to decide more.
import ./bookings { RelayLength }
import ./chains { Link }
import ./languages { Language }
import ./matching { Options }

// One link into a language that can be seen or heard serves everyone. One into a tactile language
// is for a single listener, or for whoever has another job.
pub type Duty = share(Language) | reach(listener: Size) | feed(job: Size)

// A job's link may be no further along a chain than its deadline, counting from 1.
pub data Job { duty: Duty, deadline: RelayLength, options: Options }

// For each language that the speech might get into, it takes at least this many links.
pub type Distances = Map<Language, Size>

pub data Draft { jobs: List<Job>, distances: Frozen<Distances> }

pub fn Duty.serves(self, listener: Size, targets: [Language]) -> Bool {
  match self {
    :share(language) => targets.has(language)
    :reach(reached) => reached == listener
    :feed(_) => false
  }
}

// Lists the languages that the job might work from.
pub fn Job.inputs(self) -> List<Language> {
  var inputs = List<Language>()
  for link in @options.value { inputs.push_unique(link.direction.from) }
  inputs
}

pub fn distances_from(sources: [Language], links: [Link]) -> Distances {
  var distances = Distances()
  for source in sources { distances[source] = 0 }

  for distance in 0..links.size {
    size_before = distances.size
    for link in links {
      if distances.get(link.direction.from) == distance and not distances.has(link.direction.to) {
        distances[link.direction.to] = distance + 1
      }
    }

    if distances.size == size_before { break }
  }

  distances
}

pub fn Draft.may_arrive(self, language: Language, max_links: Int) -> Bool {
  @distances.value.get(language) is some(distance) and distance <= max_links
}

// Adds a job that works into one of the languages. If there's one for that duty, it's hurried.
pub fn Draft.with_job(
  self,
  links: [Link],
  duty: Duty,
  into: [Language],
  deadline: RelayLength,
) -> Draft {
  var jobs = copy @jobs
  if jobs.find_where(job => job.duty == duty) is some(at) {
    jobs[at] = @job_from(jobs[at].options.value, duty, into, min(deadline, jobs[at].deadline))
  } else {
    jobs.push(@job_from(links, duty, into, deadline))
  }

  Draft { jobs, distances: @distances }
}

// The options that are nearest the speaker come first, since they need the fewest other jobs.
fn Draft.job_from(self, links: [Link], duty: Duty, into: [Language], deadline: RelayLength) -> Job {
  var options = links.filter(
    link => into.has(link.direction.to) and @may_arrive(link.direction.from, deadline - 1)
  )
  options.sort_by(link => @distances.value.get(link.direction.from) else 0)
  Job { duty, deadline, options: Frozen.of(options) }
}

// Supposes that the job works from one of the languages.
pub fn Draft.using(self, at: Size, languages: [Language]) -> Draft {
  var jobs = copy @jobs
  options = jobs[at].options.value.filter(link => languages.has(link.direction.from))
  jobs[at].options = Frozen.of(options)
  Draft { jobs, distances: @distances }
}

// Supposes that it can't. Then nor can any twin of it, since the two could swap their chains.
pub fn Draft.avoiding(self, at: Size, languages: [Language]) -> Draft {
  jobs = List.filled_by(@jobs.size, other => {
    if other == at or are_twins(@jobs, at, other) {
      @jobs[other].without(languages)
    } else {
      @jobs[other]
    }
  })

  Draft { jobs, distances: @distances }
}

// True if nothing tells the two jobs apart, except which listener they reach.
fn are_twins(jobs: [Job], first: Size, second: Size) -> Bool {
  jobs[first].duty is :reach(_)
    and jobs[second].duty is :reach(_)
    and jobs[first].deadline == jobs[second].deadline
    and jobs[first].options.value == jobs[second].options.value
    and not jobs.any(job => job.duty == :feed(first) or job.duty == :feed(second))
}

fn Job.without(self, languages: [Language]) -> Job {
  options = @options.value.filter(link => not languages.has(link.direction.from))
  Job { ..self, options: Frozen.of(options) }
}

// Supposes that it takes more than this many links to get into the language.
pub fn Draft.delaying(self, language: Language, links: Size) -> Draft {
  var distances = copy @distances.value
  distances[language] = links + 1
  jobs = @jobs.map(job => if job.deadline <= links + 1 { job.without([language]) } else { job })
  Draft { jobs, distances: Frozen.of(distances) }
}

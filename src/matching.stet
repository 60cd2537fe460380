// Gives each job an interpreter of its own.
import ./chains { Link, uses_nobody_twice }

// The links that would do for one job. A search shares these among its branches.
pub type Options = Frozen<List<Link>>

// Each link is one of its job's options, and nobody has two jobs.
pub spec fn is_matching(picked: [Link], jobs: [Options]) -> Bool {
  picked.size == jobs.size and has_begun(picked, jobs)
}

spec fn has_begun(picked: [Link], jobs: [Options]) -> Bool {
  picked.size <= jobs.size
    and uses_nobody_twice(picked)
    and every at, link in picked { jobs[at].value.has(link) }
}

// Picks a link for each job in turn, and moves people from earlier jobs where that makes room.
pub fn match_jobs(jobs: [Options]) -> List<Link>? {
  claim if result is some(picked) { is_matching(picked, jobs) }
  claim if result is none {
    every other: List<Link> { not is_matching(other, jobs) }
  }

  var picked = List<Link>()
  for at, options in jobs {
    var tried = List.filled(at, false)
    link = free_someone(options.value, jobs, edit picked, edit tried) else {
      prove every other: List<Link> { not is_matching(other, jobs) } by {
        too_few_people(jobs, picked, tried, other)
      }

      return none
    }

    picked.push(link)
  }

  picked
}

// Finds an option whose interpreter has no job, or can hand theirs to someone else. The jobs that
// have been tried already stay as they are.
fn free_someone(
  options: [Link],
  jobs: [Options],
  edit picked: List<Link>,
  edit tried: List<Bool>,
) -> Link? {
  proved require has_begun(picked, jobs), tried.size == picked.size
  claim picked.size == (old picked).size and tried.size == picked.size and has_begun(picked, jobs)
  claim every at in 0..tried.size {
    if (old tried)[at] { tried[at] and picked[at] == (old picked)[at] }
  }

  claim if result is some(free) {
    options.has(free) and every link in picked { link.interpreter != free.interpreter }
  }

  claim if result is none {
    picked == old picked and are_taken(options, picked, tried) and every at in 0..tried.size {
      if tried[at] and not (old tried)[at] { are_taken(jobs[at].value, picked, tried) }
    }
  }

  claim tried.count(is_tried => not is_tried) <= (old tried).count(is_tried => not is_tried)
  claim terminates
  decreases tried.count(is_tried => not is_tried)

  // Otherwise, where people are alike, each new job would move everyone who has one already.
  idle = options.first_where(option => picked.all(link => link.interpreter != option.interpreter))
  if idle is some(option) { return option }

  for done, option in options {
    // Each option so far leads only to jobs that have been tried, and nobody has been moved.
    invariant are_taken(options[..done], picked, tried) and picked == old picked
    invariant tried.count(is_tried => not is_tried) <= (old tried).count(is_tried => not is_tried)

    job = picked.find_where(link => link.interpreter == option.interpreter) else return option
    if tried[job] { continue }
    tried[job] = true

    // allow(deep-input): each level tries another job, and each job has a member of the team.
    picked[job] = free_someone(jobs[job].value, jobs, edit picked, edit tried) else continue
    return option
  }

  none
}

// Everyone among the options is in a job that has been tried.
spec fn are_taken(options: [Link], picked: [Link], tried: [Bool]) -> Bool {
  tried.size == picked.size and every option in options {
    any at in 0..picked.size { tried[at] and picked[at].interpreter == option.interpreter }
  }
}

// The next job and those that were tried have only the people in the tried ones to draw on.
proof fn too_few_people(jobs: [Options], picked: [Link], tried: [Bool], other: [Link]) {
  require picked.size < jobs.size, are_taken(jobs[picked.size].value, picked, tried)
  require every at in 0..tried.size {
    if tried[at] { are_taken(jobs[at].value, picked, tried) }
  }

  claim not is_matching(other, jobs)

  if is_matching(other, jobs) {
    stuck = range_list(0, picked.size).filter(at => tried[at])
    people = stuck.map(at => picked[at].interpreter)
    prove stuck.all_distinct(at => at)
    prove every at in 0..picked.size {
      if tried[at] { stuck.has(at) and people.has(picked[at].interpreter) }
    }

    prove every at in stuck { 0 <= at < picked.size and tried[at] }
    pigeonhole(stuck + [picked.size], at => other[at].interpreter, people)
  }
}

import random
import ./draws
import ./languages { Direction }
import ./names { Name }
import ./samples { asl, english }

fn open_to(names: [Name]) -> Options {
  direction = Direction { from: english, to: asl }
  Frozen.of(names.map(interpreter => Link { interpreter, direction }))
}

fn matched(jobs: [Options]) -> Text? {
  match_jobs(jobs).map(picked => picked.map(link => link.interpreter).join(" "))
}

test "people move to make room for a job that only one of them can do" {
  expect matched([open_to(["Ana", "Bo"]), open_to(["Bo", "Cy"]), open_to(["Ana"])]) == "Bo Cy Ana"
}

test "nobody gets two jobs, even if someone else is idle" {
  expect matched([open_to(["Ana", "Bo", "Cy"]), open_to(["Ana"]), open_to(["Ana"])]) is none
}

test "one job too many is noticed at once" {
  everyone = open_to(List.filled_by(50, i => Name("I{i}")))
  expect match_jobs(List.filled(50, everyone)) is not none
  expect match_jobs(List.filled(51, everyone)) is none
}

// Tries every way to fill the jobs.
fn can_fill(jobs: [Options], busy: [Name]) -> Bool {
  first = jobs.first() else return true
  first.value.any(
    link => not busy.has(link.interpreter) and can_fill(jobs[1..], busy + [link.interpreter])
  )
}

test "the jobs are filled whenever there's a way" (seed: u64) {
  var rng = random.new(seed)
  people: List<Name> = ["Ana", "Bo", "Cy", "Dee", "Eli", "Fay"]
  jobs = List.filled_by(rng.below(7), _ => open_to(draws.some_of(edit rng, people, 35)))
  found = match_jobs(jobs)
  expect (found is not none) == can_fill(jobs, [])

  picked = found else return
  expect Set.of(picked.map(link => link.interpreter)).size == jobs.size
  for at, link in picked { expect jobs[at].value.has(link) }
}

// These tests run the real main on a simulated machine.
import random
import server/scenarios { CommandResult, run_command }
import ./draws
import ./model

const clinic: [u8] = embed "../examples/clinic.json"

fn with_tool(scene: fn()) {
  scenarios.run(main, autostart: false, files: [("clinic.json", clinic.utf8_lossy())], scene)
}

// Runs the command on the example, with one piece of its text replaced.
fn run_edited(before: Str, after: Str) -> CommandResult {
  run_command("", input: clinic.utf8_lossy().replace(before, after))
}

test "a team that passes is shown with its chains" with scenarios {
  stdout = """
    The team passes.

    Chains:
      Pat to Dr Lee: Ana (signed ASL to spoken English)
      Dr Lee to Pat: Ana (spoken English to signed ASL), then Dee (signed ASL to tactile ASL)

    """
  with_tool(() => {
    expect run_command("clinic.json") == CommandResult { stdout }
  })
}

test "a team that fails is shown with the reasons" with scenarios {
  stdout = """
    The team does not pass.

    Unsupported pairs:
      Dr Lee to Pat

    Set aside:
      Bo is declined by Pat
      Bo lacks the credential medical

    One more person would need:
      the credential certified
      the credential medical
      spoken English to tactile ASL, or signed ASL to tactile ASL

    Chains:
      Pat to Dr Lee: Ana (signed ASL to spoken English)
      Dr Lee to Pat: no qualified chain

    """
  with_tool(() => {
    expect run_edited(`["Ana", "Dee"]`, `["Ana", "Bo"]`) == CommandResult { exit_code: 1, stdout }
  })
}

test "a long appointment shows who can't be relieved" with scenarios {
  stdout = """
    The team does not pass.

    Overloaded interpreters:
      Dee needs a rest partner

    One more person would need:
      the credential certified
      the credential medical
      spoken English to tactile ASL, or signed ASL to tactile ASL

    Chains:
      Pat to Dr Lee: Ana (signed ASL to spoken English)
      Dr Lee to Pat: Ana (spoken English to signed ASL), then Dee (signed ASL to tactile ASL)
        to relieve Dee: no qualified chain

    """
  with_tool(() => {
    expect run_edited(`"minutes": 30`, `"minutes": 45`) == CommandResult { exit_code: 1, stdout }
  })
}

test "the report says so if one more person isn't enough" {
  booking = Booking { ..json.decode_strict<Booking>(clinic), minutes: 45, team: ["Ana"] }
  expect wording.describe(fit.judge(booking)).contains("Two would be enough, each with:")
}

// Lists the lines under a heading of the report.
fn lines_under(heading: Str, report: Str) -> List<Text> {
  (_, some(rest)) = report.cut_text("\n{heading}:\n") else return []
  (section, _) = rest.cut_text("\n\n")
  section.lines().map(line => "{line.trim()}")
}

// The proofs stop at the library's report, so this covers the way from JSON to what's printed.
test "the command's exit code, verdict and lists match the model's" (seed: u64) with scenarios {
  var rng = random.new(seed)
  drawn = if rng.below(3) == 0 {
    draws.busy_booking(edit rng)
  } else {
    draws.random_booking(edit rng)
  }

  booking = Booking { ..drawn, take_turns: rng.below(4) == 0 }
  expected = model.verdict(booking)
  (exit_code, verdict) = if model.passes(booking) {
    (0, "The team passes.")
  } else {
    (1, "The team does not pass.")
  }

  with_tool(() => {
    run = run_command("", input: json.encode(booking))
    expect run.exit_code == exit_code and run.stderr == ""
    expect run.stdout.lines()[0] == verdict
    expect lines_under("Unsupported pairs", run.stdout)
      == expected.unsupported.map(((speaker, listener)) => "{speaker} to {listener}")
    expect lines_under("Overloaded interpreters", run.stdout)
      == expected.overloaded.keys().sorted().map(name => "{name} needs a rest partner")
    expect lines_under("Too much at once", run.stdout)
      == expected.too_much.map(((speaker, resting)) => {
        if resting is some(name) {
          "while {speaker} speaks and {name} rests"
        } else {
          "while {speaker} speaks"
        }
      })
  })
}

fn refusal(message: Str) -> CommandResult {
  CommandResult { exit_code: 2, stderr: "team-fit: {message}\n" }
}

test "bad input gets a message and no verdict" with scenarios {
  with_tool(() => {
    expect run_command("x") == refusal(`"x": no such file or folder`)
    expect run_edited(`["Bo"]`, `["Bob"]`)
      == refusal("Bob is declined, but isn't among the interpreters")
    expect run_edited("declines", "declined")
      == refusal(`"participants[0]": line 10: declined isn't allowed here. Did you mean declines?`)
    expect run_edited(`["Bo"]`, `["Bo"], "declines": []`)
      == refusal(`"participants[0].declines": appears twice`)
    expect run_edited(`["signed ASL"]`, `["ASL"]`)
      == refusal(`"participants[0].expresses[0]": must be signed, spoken or tactile, then a name`)
  })
}

test "--suggest exits with 0 for a team, 1 for none, and 2 for bad input" with scenarios {
  with_tool(() => {
    report = run_command("clinic.json").stdout
    expect run_command("--suggest clinic.json")
      == CommandResult { stdout: "Suggested team:\n  keep Ana\n  keep Dee\n\n{report}" }

    example = clinic.utf8_lossy()
    expect run_command("--suggest", input: example.replace(`["Ana", "Dee"]`, `["Bo", "Ana"]`))
      == CommandResult {
        stdout: "Suggested team:\n  release Bo\n  keep Ana\n  book Dee\n\n{report}",
      }

    longer = example.replace(`"minutes": 30`, `"minutes": 45`)
    heading = "No team from this roster would pass. With everyone who may be booked:"
    failure = run_command("", input: longer).stdout
    expect run_command("--suggest", input: longer)
      == CommandResult { exit_code: 1, stdout: "{heading}\n\n{failure}" }

    expect run_command("--suggest", input: example.replace(`["Bo"]`, `["Bob"]`))
      == refusal("Bob is declined, but isn't among the interpreters")
  })
}

test "a request for an unknown name is refused, with or without --suggest" with scenarios {
  input = clinic.utf8_lossy().replace(`"declines": ["Bo"]`, `"requests": ["Anna"]`)
  option = each("", "--suggest")
  with_tool(() => {
    expect run_command(option, input: input)
      == refusal("Anna is requested, but isn't among the interpreters")
  })
}

test "take_turns is true or false, and not a text or a number" with scenarios {
  value = each(`"true"`, `"yes"`, "1", "0")
  with_tool(() => {
    expect run_edited(`"minutes": 30`, `"minutes": 30, "take_turns": ` + value)
      == refusal(`"take_turns": must be true or false`)
  })
}

test "a declined interpreter can't come back under a name that looks the same" with scenarios {
  with_tool(() => {
    expect run_edited("Dee", "Bo\u{200b}") == refusal("two interpreters are called Bo\u{200b}")
  })
}

test "two interpreters can't differ only in case and in their apostrophes" with scenarios {
  input = clinic.utf8_lossy().replace("Ana", "Ana O'Neil").replace("Dee", "ANA O’NEIL")
  with_tool(() => {
    expect run_command("", input: input) == refusal("two interpreters are called ANA O’NEIL")
  })
}

test "an empty list of required pairs gets no suggestion" with scenarios {
  input = clinic.utf8_lossy().replace(`"minutes": 30`, `"minutes": 30, "required_pairs": []`)
  with_tool(() => {
    expect run_command("--suggest", input: input)
      == refusal("required_pairs is empty; leave it out to require every pair")
  })
}

// Changes one byte of the example, or truncates it there.
test "damaged input is refused or judged, without a panic" (position: u16, new_byte: u8?) {
  var input = copy clinic
  index = Int(position) % input.size
  if new_byte is some(byte) { input[index] = byte } else { input.truncate(index) }
  report = fit.judge(json.decode_strict<Booking>(input)) catch _ { return }
  expect wording.describe(report).starts_with("The team")
}

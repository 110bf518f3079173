// These tests run the real main on a simulated machine.
import server/scenarios { CommandResult, run_command, write_file }

const setup: Str = embed "../demo/household.json"

const at_home = `{"event":"watch","date":"2027-01-01","member":"ann","device":"tv","network":"elm"}`

fn with_tool(scene: fn()) {
  scenarios.run(main, autostart: false, files: [("home", setup)], scene)
}

test "each event gets a line, and a blank line gets none" with scenarios {
  check_in = at_home.replace("watch", "check_in")
  lines = [
    check_in,
    " ",
    check_in.replace("elm", "inn"),
    `{"event":"list_devices","date":"2027-01-02"}`,
  ]
  stdout = """
    \{"result":"at_home"}
    \{"result":"not_at_home"}
    \{"result":"devices","tied":["tv"]}

    """
  with_tool(() => {
    expect run_command("home", input: lines.join("\r\n")) == CommandResult { stdout }
    expect run_command("home", input: "") == CommandResult {}
  })
}

test "a late event's warning is dated by the latest event before it" with scenarios {
  away = at_home.replace("elm", "inn")
  lines = [
    at_home.replace("01-01", "03-01").replace("tv", "phone"),
    away.replace("01-01", "01-21"),
    away.replace("01-01", "03-01"),
    away.replace("01-01", "03-08"),
    away.replace("01-01", "03-09"),
  ]
  why = `"reason":"away_from_home","remedy":"get_travel_pass"`
  stdout = """
    \{"result":"allow","basis":"home","travel_days_left":30}
    \{"result":"verify",{why},"grace_days_left":7}
    \{"result":"verify",{why},"grace_days_left":7}
    \{"result":"verify",{why},"grace_days_left":0}
    \{"result":"refuse",{why},"warned_on":"2027-03-01"}

    """
  with_tool(() => {
    expect run_command("home", input: lines.join("\n")) == CommandResult { stdout }
  })
}

test "a bad line stops the run, and is named" with scenarios {
  bad = each(
    at_home.replace("01-01", "02-30"),
    at_home.replace("watch", "wotch"),
    at_home.replace("network", "netwerk"),
    at_home.replace("ann", ""),
    at_home.replace("}", ""),
  )
  with_tool(() => {
    ran = run_command("home", input: "{at_home}\n{bad}\n{at_home}\n")
    expect ran.exit_code == 1 and ran.stdout.lines().size == 1
    expect ran.stderr.starts_with("home-rules: line 2: ")
  })
}

test "whatever is wrong with a line, and wherever, only that line is named" with scenarios {
  var fields = at_home.trim_prefix("\{").trim_suffix("}").split(',').list()
  at = each(0..fields.size)
  if each(true, false) { _ = fields.remove(at) }
  fields.insert(at, each(`"hue":"red"`, `"hue":{"r":1}`, `"date":{"r":1}`, `"event":7`, "?", ""))

  blank_lines = each(0, 2)
  input = "\n".repeat(blank_lines) + "\{" + fields.join(",") + "}\n"
  with_tool(() => {
    ran = run_command("home", input)
    expect ran.exit_code == 1 and ran.stderr.starts_with("home-rules: line {blank_lines + 1}: ")
    expect ran.stderr.count("line ") == 1
  })
}

test "an unknown field is reported with its own line alone" with scenarios {
  listing = `{"event":"list_devices","date":"2027-01-01"}`
  bad = at_home.replace("}", `,"colour":"red"}`)
  with_tool(() => {
    expect run_command("home", input: "{listing}\n{listing}\n{bad}\n") == CommandResult {
      exit_code: 1,
      stdout: (`{"result":"devices","tied":[]}` + "\n").repeat(2),
      stderr: "home-rules: line 3: the name at column 83 isn't allowed here\n",
    }
  })
}

test "a household that's invalid or missing is reported" with scenarios {
  with_tool(() => {
    write_file("bad", setup.replace(`"grace_days": 7`, `"grace_days": -1`))
    ran = run_command("bad")
    expect ran.exit_code == 1 and ran.stderr.contains("policy.grace_days")
    expect run_command("x")
      == CommandResult { exit_code: 2, stderr: "home-rules: \"x\": no such file or folder\n" }
  })
}

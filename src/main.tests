// These tests run the real main on a simulated machine. They cover the command line, and those in
// end_to_end/ use the same helpers to cover each subject of a scenario.
import server/scenarios { CommandResult, run_command }

const race: Str = embed "../scenarios/race.txt"
const outage: Str = embed "../scenarios/outage.txt"
const rivals: Str = embed "../scenarios/rivals.txt"
const readme: Str = embed "../README.md"

pub fn with_tool(scene: fn()) {
  scenarios.run(main, autostart: false, files: [("race", race), ("outage", outage)], scene)
}

pub fn printed(lines: [Str]) -> CommandResult { CommandResult { stdout: lines.join("\n") + "\n" } }

pub fn mistake(message: Str) -> CommandResult {
  CommandResult { exit_code: 1, stderr: "conflicts: {message}\n" }
}

// The text as README.md shows it: indented, and with a blank line on each side.
fn as_block(text: Str) -> Text {
  "\n\n" + text.lines().map(line => if line == "" { "\n" } else { "    {line}\n" }).join("") + "\n"
}

test "the README's first run is just as it's shown" with scenarios {
  with_tool(() => {
    output = run_command("run", input: rivals).stdout
    expect readme.contains(as_block(rivals)) and readme.contains(as_block(output))
  })
}

test "the sample scenarios end the same way under any delays" (seed: u64) with scenarios {
  with_tool(() => {
    expect run_command("run race --summary --seed {seed}") == printed([
      "rail-claim  london  accepted",
      "air-claim   paris   refused   conflicts with rail-claim in london over Acme",
      "1 accepted, 1 refused, 0 waiting",
    ])

    expect run_command("run outage --summary --seed {seed}") == printed([
      "patent   tokyo   accepted",
      "defence  london  refused   conflicts with patent in tokyo over Bolt",
      "supply   paris   accepted",
      "2 accepted, 1 refused, 0 waiting",
    ])
  })
}

test "each command follows its seed" with scenarios {
  command = each("run race", "generate")
  with_tool(() => {
    expect run_command("{command} --seed 7") == run_command("{command} --seed 7")
    expect run_command("{command} --seed 7") != run_command("{command} --seed 8")
  })
}

test "each exit code" with scenarios {
  with_tool(() => {
    expect run_command("run --summary", input: "offices a")
      == printed(["0 accepted, 0 refused, 0 waiting"])
    expect run_command("run", input: "offices a\ncrash b")
      == CommandResult { exit_code: 1, stderr: "conflicts: line 2: b isn't one of the offices\n" }
    expect run_command("run x")
      == CommandResult { exit_code: 2, stderr: "conflicts: \"x\": no such file or folder\n" }
    expect run_command("run race --seed soon").exit_code == 2
    expect run_command("generate --offices 0").exit_code == 2
  })
}

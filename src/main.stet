// The command that drives the simulator. This is the only module that reads or prints.
import cli
import io
import system
import ./generator
import ./scenario
import ./simulator
import ./story { Story }
import ./summary

// Simulates law offices that check each new engagement for conflicts by exchanging their logs.
data Options { command: Command }

type Command =
  | run(Run)            // play a scenario, and explain each acceptance, refusal and wait
  | generate(Generate)  // print a random scenario

data Run {
  file: cli.File?,  // the scenario, which is read from standard input if there's no file
  seed: u64 = 1,    // chooses each message's delay, and which are lost
  summary: Bool,    // print only how each request ended up
}

data Generate {
  offices: generator.OfficeCount = 3,  // how many offices the firm has
  requests: Size = 8,                  // how many requests they get
  faults: Size = 3,                    // how many crashes and bad links there are
  closes: Size = 0,                    // how many of the requests are closed or withdrawn
  seed: u64 = 1,                       // chooses the scenario
} where closes <= requests, "--closes is more than --requests"

Options is cli.Cli { command as "COMMAND" }
Run is cli.Cli { file as "FILE", seed as "--seed N" }

Generate is cli.Cli {
  offices as "--offices N",
  requests as "--requests N",
  faults as "--faults N",
  closes as "--closes N",
  seed as "--seed N"
}

fn read_scenario(file: cli.File?) -> scenario.Scenario {
  var lines = List<Text>()
  io.reader_or_stdin(file?.path()).each_line(line => {
    lines.push(line.utf8()
      else fail scenario.Mistake { line: lines.size + 1, message: "it isn't UTF-8" })
  })

  scenario.parse(lines)
}

fn run(options: Run) -> u8 {
  script = read_scenario(options.file) catch e {
    return match e {
      scenario.Mistake(mistake) => {
        place = if mistake.line is some(line) { "line {line}: " } else { "" }
        report(1, "{place}{mistake.message}")
      }
      io.Error(error) => report(2, "{error}")
    }
  }

  simulation = simulator.run(script, options.seed)
  story = Story { scenario: script, simulation }
  io.with_stdout(add => {
    if not options.summary {
      story.tell(line => add("{line}\n"))
      add("\n")
    }

    add(summary.write(story))
  }) catch e {
    return report(3, "the output is incomplete: {e}")
  }

  0
}

fn generate(options: Generate) -> u8 {
  Generate { offices, requests, faults, closes, seed } = options
  text = generator.generate(generator.Recipe { offices, requests, faults, closes, seed })
  io.with_stdout(add => add(text)) catch e { return report(3, "the output is incomplete: {e}") }
  0
}

fn report(exit_code: u8, message: Str) -> u8 {
  io.report(exit_code, "conflicts: {system.unquoted_line(message)}")
}

fn main() -> u8 {
  options = cli.read<Options>("conflicts") catch e { return cli.report(e) }
  match options.command {
    :run(run_options) => run(run_options)
    :generate(generate_options) => generate(generate_options)
  }
}

// steelplan PLAN [--bar MM] [--failed LINES]
import cli
import io
import system
import ./blanks
import ./findings
import ./length { PositiveLength }
import ./named
import ./parser
import ./report { Reporter }
import ./rules
import ./sizing

// Checks a laboratory's test plan on every branch, and finds the shortest bar that covers them all.
data Options {
  plan: cli.FileOrDash,
  bar: PositiveLength?,       // check a bar of this length, in place of the plan's
  failed: List<named.Lines>,  // list the cuts when just these 'run' lines fail: 17,26 or none
}

Options is cli.Cli {
  plan as "PLAN", bar as "--bar MM", failed as "--failed LINES"
}

table Exit     | code: u8 {
  works        | 0
  has_problems | 1
  bad_input    | 2
  lost_output  | 3
}

data Reviewed { exit: Exit, output: Text, warning: Text? }

// `failed` has an item for each use of that option.
fn review(text: Str, bar: PositiveLength?, failed: [named.Lines]) -> Reviewed {
  // The verdict is about the bar on the command line, or else the plan's, or else the shortest.
  claim if succeeds
      and parser.parse(text) returns written
      and blanks.sized(written) returns parsed
      and sizing.shortest_bar(parsed) returns least {
    (result.exit is :works)
      == rules.works_on_every_branch(parsed, bar else parsed.bar_length else least)
  }

  plan = blanks.sized(parser.parse(text))
  found = findings.check(plan, bar)
  list = found.cutting_list(plan, failed)

  reporter = Reporter.new(plan)
  Reviewed {
    exit: if found.problems.is_empty() { :works } else { :has_problems },
    output: reporter.report(found, list),
    warning: if list is some(:named(_, bench)) { reporter.cuts_left_out(bench) } else { none },
  }
}

fn exit_saying(exit: Exit, message: Str) -> u8 {
  io.report(exit.code, "steelplan: {system.unquoted_line(message)}")
}

pub fn main() -> u8 {
  // Once a review has found problems, or has failed, the command never exits with 0.
  claim every review(_, _, _) returned reviewed { result != 0 or reviewed.exit is :works }
  claim if review failed _ { result == 2 }

  // Nor does it exit with 0 without a review, once it has been given a plan to check.
  claim if result == 0 {
    after cli.read(_, _, _, _, _) returned _ { review returned _ }
  }

  options = cli.read<Options>("steelplan") catch e { return cli.report(e) }
  bytes = io.reader_or_stdin(options.plan.path()).read_all() catch e {
    return exit_saying(:bad_input, "{e}")
  }

  text = bytes.utf8() else return exit_saying(:bad_input, "the plan isn't UTF-8 text")
  Reviewed { exit, output, warning } = review(text, options.bar, options.failed) catch e {
    return exit_saying(:bad_input, match e {
      parser.Invalid(invalid) => "line {invalid.line}: {invalid.message}"
      blanks.Unused(blank) => {
        "line {blank.line}: can't tell how long '{blank.name}' has to be, "
          + "since no branch from here cuts from it or tests it"
      }
      sizing.TooLong(sum) => "line {sum.line}: the lengths add up to too much to count"
      named.WrongLine(wrong) => {
        "--failed: line {wrong.number} isn't a 'run' line that this branch reaches"
      }
    })
  }

  io.with_stdout(add => add(output)) catch e {
    return exit_saying(:lost_output, "the output is incomplete: {e}")
  }

  if warning is some(message) { exit_saying(exit, message) } else { exit.code }
}

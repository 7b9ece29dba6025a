// The command: reads a formula, runs it twice, and says how that went.
import cli
import io
import ./evaluate { Definition }
import ./parser
import ./runs
import ./verdict

const exit_no_answer: u8 = 1
const exit_bad_input: u8 = 2

// Animates a recursive formula as boxes within boxes, from scratch and then with remembered
// answers.
data Options {
  file: cli.File?,  // the formula. Without it, standard input is read
  ask: Text?,  // the call to work out, in place of the formula's own question
  max_calls: runs.CallLimit = 100_000,  // give up on a run after this many calls
  max_digits: DigitLimit = 5_000,  // give up on a number that's longer than this
}

type DigitLimit = Int where 1 <= it <= 1_000_000_000

Options is cli.Cli { file as "FILE", ask as "--ask CALL" }

fn read_formula(file: cli.File?) -> Text {
  if file is some(named) { return io.read_text(named.path()) }
  io.read_stdin().into_text() else fail io.error("standard input", :not_utf8)
}

fn main() -> u8 {
  options = cli.read<Options>("boxes") catch e { return cli.report(e) }
  text = read_formula(options.file) catch e { return io.report(exit_bad_input, "boxes: {e}") }
  typed = parser.parse(text, options.ask) catch mistake {
    io.print_error("boxes: {mistake.explanation()}")
    return exit_bad_input
  }

  definition = Definition { rules: typed.rules, max_digits: options.max_digits }
  both = runs.run_both(definition, typed.question, options.max_calls)
  outcome = verdict.of(typed.question, both)

  io.print_error(outcome.lines().join("\n"))
  if outcome.has_answer { 0 } else { exit_no_answer }
}

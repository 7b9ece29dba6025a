// The command: reads a formula, runs it twice, writes the animation, and says how the runs went.
import cli
import io
import ./answer_key
import ./arithmetic { DigitLimit }
import ./evaluate { Definition }
import ./formula { Call }
import ./parser
import ./picture
import ./runs { BothRuns }
import ./saving { Destinations }
import ./smil { Playback, Speed }
import ./source { Source }
import ./verdict { Verdict }

const exit_no_answer: u8 = 1
const exit_bad_input: u8 = 2
const exit_not_written: u8 = 3

// Animates a recursive formula as boxes within boxes, from scratch and then with remembered
// answers.
data Options {
  file: cli.File?,  // the formula. Without it, standard input is read
  out: cli.File?,  // where to save the SVG. Without it, the SVG is printed
  table: cli.File?,  // also save the second run's table of answers here, as a plain-text answer key
  ask: Text?,  // the call to work out, in place of the formula's own question
  speed: Speed = 1.0,  // 2 plays twice as fast, and 0.5 half as fast
  is_looping: Bool,  // start again after the ending
  max_shown: ShownLimit = 200,  // show about this many calls of a run, and then skip ahead
  max_calls: runs.CallLimit = 100_000,  // give up on a run after this many calls
  max_digits: DigitLimit = 5_000,  // give up on a number that's longer than this
}

type ShownLimit = Int where it >= 1

Options is cli.Cli {
  file as "FILE",
  out as "-o --out",
  table as "--table FILE",
  ask as "--ask CALL",
  is_looping as "--loop"
}

fn main() -> u8 {
  claim before io.save_or_print(out, _) {
    last saving.may_save_to(checked) returned true and checked.path == out
  }

  claim never uses files except [files.read, io.save_or_print]

  options = cli.read<Options>("boxes") catch e { return cli.report(e) }
  source = Source(options.file) catch e { return io.report(exit_bad_input, "boxes: {e}") }
  text = source.read() catch e { return io.report(exit_bad_input, "boxes: {e}") }
  carry_out(options, source, text) catch e {
    match e {
      cli.Error(refusal) => cli.report(refusal)
      io.Error(failure) => io.report(exit_not_written, "boxes: {failure}")
      parser.Mistake(mistake) => {
        io.print_error("boxes: {mistake.explanation()}")
        exit_bad_input
      }
    }
  }
}

// Saves the picture and any key, prints the summary, and returns the exit code.
fn carry_out(options: Options, source: Source, text: Str) -> u8 {
  destinations = Destinations(options.out?.path(), options.table?.path(), source)
  animation = animate(options, text)

  // Each save checks its own file, but the picture isn't saved either if the key would be refused.
  if destinations.key is some(key) { key.refuse_other_file() }
  destinations.picture.save(add => add(animation.svg))
  io.print_error(animation.outcome.lines().join("\n"))
  if destinations.key is some(key) {
    key.save(add => answer_key.write(animation.question, animation.both.second.events, add))
  }

  if animation.outcome.has_answer { 0 } else { exit_no_answer }
}

// A formula's picture, and the runs that it shows.
data Animation { question: Call, both: BothRuns, outcome: Verdict, svg: Text }

fn animate(options: Options, text: Str) -> Animation {
  typed = parser.parse(text, options.ask)
  definition = Definition { rules: typed.rules, max_digits: options.max_digits }
  both = runs.run_both(definition, typed.question, options.max_calls)
  outcome = verdict.of(typed.question, both)

  playback = Playback { speed: options.speed, is_looping: options.is_looping }
  svg = picture.draw(typed, definition, both, outcome, options.max_shown, playback)
  Animation { question: typed.question, both, outcome, svg }
}

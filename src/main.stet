// The command: reads a formula, runs it twice, writes the animation, and says how the runs went.
import cli
import io
import ./arithmetic { DigitLimit }
import ./evaluate { Definition }
import ./parser
import ./picture
import ./runs
import ./smil { Playback, Speed }
import ./verdict

const exit_no_answer: u8 = 1
const exit_bad_input: u8 = 2
const exit_not_written: u8 = 3

// Animates a recursive formula as boxes within boxes, from scratch and then with remembered
// answers.
data Options {
  file: cli.File?,  // the formula. Without it, standard input is read
  out: cli.File?,  // where to save the SVG. Without it, the SVG is printed
  ask: Text?,  // the call to work out, in place of the formula's own question
  speed: Speed = 1.0,  // 2 plays twice as fast, and 0.5 half as fast
  is_looping: Bool,  // start again after the ending
  max_shown: ShownLimit = 200,  // show about this many calls of a run, and then skip ahead
  max_calls: runs.CallLimit = 100_000,  // give up on a run after this many calls
  max_digits: DigitLimit = 5_000,  // give up on a number that's longer than this
}

type ShownLimit = Int where it >= 1

Options is cli.Cli {
  file as "FILE", out as "-o --out", ask as "--ask CALL", is_looping as "--loop"
}

// `redirected` is the file that standard input comes from, as in `boxes < stairs.txt`.
data Source { named: cli.File?, redirected: io.File? }

fn Source.new(named: cli.File?) -> Source {
  Source { named, redirected: if named is none { io.open_stdin() } else { none } }
}

fn Source.read(self) -> Text {
  if @named is some(file) { return io.read_text(file.path()) }
  bytes = if @redirected is some(file) { file.read_all() } else { io.read_stdin() }
  bytes.into_text() else fail io.error("standard input", :not_utf8)
}

fn Source.is_same_file(self, out: cli.File?) -> Bool {
  path = out?.path() else return false
  if @named is some(file) { return io.is_same_file(file.path(), path) }
  @redirected is some(file) and io.stat(path) is some(target) and target.is_same_file(file.stat())
}

// These are printed to, and never replaced, even if the shell has sent them to a file.
const standard_streams: List<Text> = ["/dev/stdout", "/dev/stderr", "/dev/fd/1", "/dev/fd/2"]

const picture_start = "<svg"  // No formula begins with this.

// Says whether saving to `out` would lose nothing but an earlier picture.
fn may_save_to(out: Path?) -> Bool {
  path = out else return true
  if standard_streams.has(path.display()) { return true }
  target = io.stat(path) else return true
  if target.kind is not :file or target.size == 0 { return true }
  io.open(path).read_exact(0, picture_start.size) is some(start) and start == picture_start.bytes
}

fn main() -> u8 {
  claim before io.save_or_print(out, _) { last may_save_to(out) returned true }
  claim never uses files except [files.read, io.save_or_print]

  options = cli.read<Options>("boxes") catch e { return cli.report(e) }
  source = Source(options.file) catch e { return io.report(exit_bad_input, "boxes: {e}") }
  text = source.read() catch e { return io.report(exit_bad_input, "boxes: {e}") }
  is_same = source.is_same_file(options.out) catch e {
    return io.report(exit_not_written, "boxes: {e}")
  }

  if is_same {
    return cli.report(cli.invalid("boxes", "--out is the formula's own file"))
  }

  typed = parser.parse(text, options.ask) catch mistake {
    io.print_error("boxes: {mistake.explanation()}")
    return exit_bad_input
  }

  definition = Definition { rules: typed.rules, max_digits: options.max_digits }
  both = runs.run_both(definition, typed.question, options.max_calls)
  outcome = verdict.of(typed.question, both)

  playback = Playback { speed: options.speed, is_looping: options.is_looping }
  svg = picture.draw(typed, definition, both, outcome, options.max_shown, playback)

  // This is asked last, since a formula could be saved under that name during a long run.
  out = options.out?.path()
  may_save = may_save_to(out) catch e { return io.report(exit_not_written, "boxes: {e}") }
  if not may_save {
    return cli.report(cli.invalid("boxes", "--out isn't a picture, so it's left as it is"))
  }

  io.save_or_print(out, add => add(svg)) catch e {
    return io.report(exit_not_written, "boxes: {e}")
  }

  io.print_error(outcome.lines().join("\n"))
  if outcome.has_answer { 0 } else { exit_no_answer }
}

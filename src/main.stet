// The command: reads a formula, runs it twice, writes the animation, and says how the runs went.
import cli
import file_details
import io
import ./answer_key
import ./arithmetic { DigitLimit }
import ./evaluate { Definition }
import ./parser
import ./picture
import ./runs
import ./smil { Playback, Speed }
import ./verdict

const exit_no_answer: u8 = 1
const exit_bad_input: u8 = 2
const exit_not_written: u8 = 3

// Animates a recursive formula as boxes within boxes, from scratch and then with remembered
// answers.
data Options {
  file: cli.File?,  // the formula. Without it, standard input is read
  out: cli.File?,  // where to save the SVG. Without it, the SVG is printed
  table: cli.File?,  // also save the second run's table of answers here, as a plain-text answer key
  ask: Text?,  // the call to work out, in place of the formula's own question
  speed: Speed = 1.0,  // 2 plays twice as fast, and 0.5 half as fast
  is_looping: Bool,  // start again after the ending
  max_shown: ShownLimit = 200,  // show about this many calls of a run, and then skip ahead
  max_calls: runs.CallLimit = 100_000,  // give up on a run after this many calls
  max_digits: DigitLimit = 5_000,  // give up on a number that's longer than this
}

type ShownLimit = Int where it >= 1

Options is cli.Cli {
  file as "FILE",
  out as "-o --out",
  table as "--table FILE",
  ask as "--ask CALL",
  is_looping as "--loop"
}

// `redirected` is the file that standard input comes from, as in `boxes < stairs.txt`.
data Source { named: cli.File?, redirected: io.File? }

fn Source.new(named: cli.File?) -> Source {
  Source { named, redirected: if named is none { io.open_stdin() } else { none } }
}

fn Source.read(self) -> Text {
  if @named is some(file) { return io.read_text(file.path()) }
  bytes = if @redirected is some(file) { file.read_all() } else { io.read_stdin() }
  bytes.into_text() else fail io.error("standard input", :not_utf8)
}

fn Source.is_same_file(self, out: Path?) -> Bool {
  path = out else return false
  if @named is some(file) { return io.is_same_file(file.path(), path) }
  @redirected is some(file) and io.stat(path) is some(target) and target.is_same_file(file.stat())
}

// These are printed to, and never replaced, even if the shell has sent them to a file.
fn standard_stream(path: Path) -> Int? {
  match path.display() {
    "/dev/stdout" | "/dev/fd/1" => 1
    "/dev/stderr" | "/dev/fd/2" => 2
    else => none
  }
}

// What can be saved. No formula begins with either opening.
table Output | option: LogLine | noun: LogLine   | opening: Str {
  picture    | "--out"         | "a picture"     | "<svg"
  key        | "--table"       | "an answer key" | answer_key.opening
}

// Says whether saving to `out` would lose nothing but an earlier output of the same kind.
fn may_save_to(out: Path?, output: Output) -> Bool {
  path = out else return true
  if standard_stream(path) is not none { return true }
  target = io.stat(path) else return true
  if target.kind is not :file or target.size == 0 { return true }
  (file, opening) = (io.open(path), output.opening.bytes)
  if file.read_exact(0, opening.size) != opening { return false }
  match output {
    :picture => true
    :key => {
      var rest = file.reader(at: opening.size)
      rest.read_until('\n') is some(line) and answer_key.is_question(line)
    }
  }
}

// Says whether both lead to one file, pipe or device, or will once it has been saved.
fn is_same_place(a: Path, b: Path) -> Bool {
  if standard_stream(a) is some(stream) and standard_stream(b) == stream { return true }
  if io.stat(a) is not none or io.stat(b) is not none { return io.is_same_file(a, b) }

  // A save follows a link, even to a file that isn't there yet.
  (target_a, target_b) = (file_details.resolve_link(a), file_details.resolve_link(b))
  io.is_within(target_a, target_b) and io.is_within(target_b, target_a)
}

fn refuse_own_file(source: Source, out: Path?, output: Output) {
  if source.is_same_file(out) {
    fail cli.invalid("boxes", "{output.option} is the formula's own file")
  }
}

fn refuse_other_file(out: Path?, output: Output) {
  if not may_save_to(out, output) {
    fail cli.invalid("boxes", "{output.option} isn't {output.noun}, so it's left as it is")
  }
}

fn main() -> u8 {
  claim before io.save_or_print(out, _) { last may_save_to(out) returned true }
  claim never uses files except [files.read, io.save_or_print]

  options = cli.read<Options>("boxes") catch e { return cli.report(e) }
  source = Source(options.file) catch e { return io.report(exit_bad_input, "boxes: {e}") }
  text = source.read() catch e { return io.report(exit_bad_input, "boxes: {e}") }
  animate(options, source, text) catch e {
    match e {
      cli.Error(refusal) => cli.report(refusal)
      io.Error(failure) => io.report(exit_not_written, "boxes: {failure}")
      parser.Mistake(mistake) => {
        io.print_error("boxes: {mistake.explanation()}")
        exit_bad_input
      }
    }
  }
}

// Saves the picture and any key, prints the summary, and returns the exit code.
fn animate(options: Options, source: Source, text: Str) -> u8 {
  (picture_path, key_path) = (options.out?.path(), options.table?.path())
  refuse_own_file(source, picture_path, :picture)
  refuse_own_file(source, key_path, :key)
  if key_path is some(path) and is_same_place(path, picture_path else "/dev/stdout") {
    fail cli.invalid("boxes", "the table and the picture need different files")
  }

  typed = parser.parse(text, options.ask)
  definition = Definition { rules: typed.rules, max_digits: options.max_digits }
  both = runs.run_both(definition, typed.question, options.max_calls)
  outcome = verdict.of(typed.question, both)

  playback = Playback { speed: options.speed, is_looping: options.is_looping }
  svg = picture.draw(typed, definition, both, outcome, options.max_shown, playback)

  // These are asked last, since a formula could be saved under either name during a long run.
  refuse_other_file(key_path, :key)
  refuse_other_file(picture_path, :picture)
  io.save_or_print(picture_path, add => add(svg))
  io.print_error(outcome.lines().join("\n"))

  if key_path is not none {
    refuse_other_file(key_path, :key)  // The picture may have waited a long time for its reader.
    io.save_or_print(key_path, add => answer_key.write(typed.question, both.second.events, add))
  }

  if outcome.has_answer { 0 } else { exit_no_answer }
}

// Where the picture and the key go, and which files they may replace.
import cli
import file_details
import io
import ./answer_key
import ./source { Source }

const picture_opening = "<svg"  // No formula begins with this.

table Output | option: LogLine | noun: LogLine {
  picture    | "--out"         | "a picture"
  key        | "--table"       | "an answer key"
}

// Says whether the file holds an earlier output of this kind.
fn Output.is_in(self, file: io.File) -> Bool {
  match self {
    :picture => file.read_exact(0, picture_opening.size) == picture_opening.bytes
    :key => answer_key.is_key(file)
  }
}

// An output, and where it goes. With no path, it's printed.
pub type Destination { output: Output, pub readonly path: Path? }

pub data Destinations { picture: Destination, key: Destination? }

// Refuses the formula's own file, and one place for both outputs. What a file holds is checked
// later, since a formula could be saved under either name during a long run.
pub fn Destinations.new(
  take picture_path: Path?,
  take key_path: Path?,
  source: Source,
) -> Destinations {
  picture = Destination { output: :picture, path: picture_path }
  picture.refuse_own_file(source)
  path = key_path else return Destinations { picture, key: none }

  key = Destination { output: :key, path }
  key.refuse_own_file(source)
  if is_same_place(path, picture.path else "/dev/stdout") {
    fail cli.invalid("boxes", "the table and the picture need different files")
  }

  Destinations { picture, key }
}

// Saves what `fill` adds, unless that would replace a file that has to be kept.
pub fn Destination.save(self, fill: fn(fn([u8]) fails io.Error) fails io.Error) {
  @refuse_other_file()
  io.save_or_print(@path, fill)
}

pub fn Destination.refuse_other_file(self) {
  if not may_save_to(self) {
    fail cli.invalid("boxes", "{@output.option} isn't {@output.noun}, so it's left as it is")
  }
}

fn Destination.refuse_own_file(self, source: Source) {
  if @path is some(path) and source.is_same_file(path) {
    fail cli.invalid("boxes", "{@output.option} is the formula's own file")
  }
}

// Says whether saving would lose nothing but an earlier output of the same kind.
fn may_save_to(destination: Destination) -> Bool {
  path = destination.path else return true
  if standard_stream(path) is not none { return true }
  target = io.stat(path) else return true
  target.kind is not :file or target.size == 0 or destination.output.is_in(io.open(path))
}

// These are printed to, and never replaced, even if the shell has sent them to a file.
fn standard_stream(path: Path) -> Int? {
  match path.display() {
    "/dev/stdout" | "/dev/fd/1" => 1
    "/dev/stderr" | "/dev/fd/2" => 2
    else => none
  }
}

// Says whether both lead to one file, pipe or device, or will once it has been saved.
fn is_same_place(a: Path, b: Path) -> Bool {
  if standard_stream(a) is some(stream) and standard_stream(b) == stream { return true }
  if io.stat(a) is not none or io.stat(b) is not none { return io.is_same_file(a, b) }

  // A save follows a link, even to a file that isn't there yet.
  (target_a, target_b) = (file_details.resolve_link(a), file_details.resolve_link(b))
  io.is_within(target_a, target_b) and io.is_within(target_b, target_a)
}

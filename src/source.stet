// Where the formula is read from.
import cli
import io

// `redirected` is the file that standard input comes from, as in `boxes < stairs.txt`.
pub type Source { named: cli.File?, redirected: io.File? }

pub fn Source.new(named: cli.File?) -> Source {
  Source { named, redirected: if named is none { io.open_stdin() } else { none } }
}

pub fn Source.read(self) -> Text {
  if @named is some(file) { return io.read_text(file.path()) }
  bytes = if @redirected is some(file) { file.read_all() } else { io.read_stdin() }
  bytes.into_text() else fail io.error("standard input", :not_utf8)
}

pub fn Source.is_same_file(self, path: Path) -> Bool {
  if @named is some(file) { return io.is_same_file(file.path(), path) }
  @redirected is some(file) and io.stat(path) is some(target) and target.is_same_file(file.stat())
}

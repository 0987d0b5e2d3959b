// Reads one whole version of a file that someone may be saving, or else fails.
//
// `io.read` and `io.Reader` can return the start of one version with the rest of another.
// `File.read_all` starts again after a change, and so can return a save that isn't finished.
import io

pub fn read(path: Path) -> List<u8> {
  file = io.open(path)
  if file.stat().kind is :file { read_one_version(file) } else { file.read_all() }
}

// Reads standard input if there's no path. A pipe can't be read twice, so it's taken as it comes.
pub fn each_line<E>(path: Path?, handle: fn([u8]) fails E | io.Error) fails E | io.Error {
  opened = if path is some(named) { io.open(named) } else { io.open_stdin() }
  file = opened else return io.each_stdin_line(handle)
  if file.stat().kind is not :file { return file.each_line(handle) }

  contents = read_one_version(file)
  for line in (contents.strip_prefix("\u{feff}") else contents).lines() { handle(line) }
}

// The only change that's allowed meanwhile is appending.
fn read_one_version(file: io.File) -> List<u8> {
  before = file.stat()
  var contents = List<u8>()
  contents.reserve(before.size)

  // Stopping at the old size would take the start of a longer version for a whole one.
  while file.read_more(contents.size, edit contents) {}
  if contents.size < before.size or not begins_with(file, contents) { fail file.error(:changed) }

  // A save that has stalled can leave a mix that reads the same twice.
  after = file.stat()
  if after != before and after.size <= before.size { fail file.error(:changed) }
  contents
}

fn begins_with(file: io.File, start: [u8]) -> Bool {
  var rest = start, at: Size = 0
  while not rest.is_empty() {
    chunk = file.next_at(edit at) else return false
    rest = rest.strip_prefix(chunk.first_items(rest.size)) else return false
  }

  true
}

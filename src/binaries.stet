// Tells a binary file from text, by whether it has a NUL byte.
import io

const piece_size = 1 << 20

// Looks through a file a piece at a time, since a disk image may not fit in memory.
fn has_nul(path: Path, size: Int) -> Bool {
  claim if succeeds and result {
    io.open(path) returned _ and any io.File.read_exact returned some(piece) { piece.has(0) }
  }

  file = io.open(path)
  for at in 0..size by piece_size {
    // A file that has shrunk since it was listed is judged when it's read whole.
    piece = file.read_exact(at, min(piece_size, size - at)) else return false
    if piece.has(0) { return true }
  }

  false
}

// Returns none if the file is binary. `size` is what it had when it was listed.
pub fn read_unless_binary(path: Path, size: Int) -> List<u8>? {
  if size > piece_size and has_nul(path, size) { return none }
  contents = io.read(path)
  if contents.has(0) { none } else { contents }
}

// The table that maps each old key to its replacement.
import ./syntax { Key }

// Where a rule applies: anywhere, `as directive` or `in HOST`.
pub type Place = anywhere | directive | values(host: Key)

// Whether one word could be in both places.
pub spec fn overlap(a: Place, b: Place) -> Bool { a is :anywhere or b is :anywhere or a == b }

pub data Rename { old_key: Key, new_key: Key, place: Place }

pub type Table { pub readonly renames: List<Rename> }
  // No replacement is itself replaced in the same place, so there's no chain and no cycle.
  claim every first in @renames {
    every second in @renames {
      if overlap(first.place, second.place) { first.new_key != second.old_key }
    }
  }
  // No key has two replacements in one place.
  claim every i in 0..@renames.size {
    every j in 0..@renames.size {
      if @renames[i].old_key == @renames[j].old_key
          and overlap(@renames[i].place, @renames[j].place) {
        i == j
      }
    }
  }
  // Each HOST is a name that its directive keeps.
  claim every first in @renames {
    every second in @renames {
      if first.place is :values(host) and overlap(second.place, :directive) {
        second.old_key != host
      }
    }
  }

pub data InvalidTable { line_number: Int, problem: Problem }

pub type Problem =
  | not_two_keys
  | not_a_key(word: Text)
  | repeated(key: Text, first_line_number: Int)
  | chain(keys: List<Text>)
  | cycle(keys: List<Text>)
  | renamed_host(host: Text, new_name: Text)

pub fn Problem.message(self) -> Text {
  match self {
    :not_two_keys => "expected an old key and its replacement"
    :not_a_key(word) => "{word} isn't a key, which has only ASCII letters, digits and _ - . $ @"
    :repeated(key, first_line_number) =>
      "{key} already has a replacement, on line {first_line_number}"
    :chain(keys) => "the replacements form a chain: {keys.join(" -> ")}"
    :cycle(keys) => "the replacements form a cycle: {keys.join(" -> ")}"
    :renamed_host(host, new_name) => "{host} is renamed to {new_name}, so write \"in {new_name}\""
  }
}

data Row { rename: Rename, line_number: Int }

// The rules that have been read, in order, and the first for each old key.
type Rows { all: Map<(List<u8>, Place), Row> = Map(), firsts: Map<List<u8>, Row> = Map() }
  claim every key, row in @all {
    key == (row.rename.old_key, row.rename.place) and @firsts.has(row.rename.old_key)
  }

// Returns the first rule for this old key that overlaps the place.
fn Rows.overlapping(self, key: [u8], place: Place) -> read Row? {
  claim if result is none {
    every _, row in @all {
      not (row.rename.old_key == key and overlap(row.rename.place, place))
    }
  }

  if place is :anywhere { return @firsts.get(key) }

  // These two would overlap each other, so there's at most one.
  @all.get((copy key, copy place)) else @all.get((copy key, :anywhere))
}

fn Rows.add(edit self, row: Row) {
  @all[(row.rename.old_key, row.rename.place)] = row
  if not @firsts.has(row.rename.old_key) { @firsts[row.rename.old_key] = row }
}

// Reads a table that has an old key, its replacement and any place on each line, and `#` comments.
pub fn parse(text: Str) -> Table {
  var rows = Rows {}
  for index, line in text.trim_prefix("\u{feff}").lines() {
    invariant every key, _ in rows.all {
      every other, _ in rows.all {
        if key.0 == other.0 and overlap(key.1, other.1) { key == other }
      }
    }

    line_number = index + 1
    (content, _) = line.cut('#')
    if content.is_blank() { continue }

    rename = parse_rename(content) catch problem { fail InvalidTable { line_number, problem } }
    if rows.overlapping(rename.old_key, rename.place) is some(first) {
      problem = Problem.repeated(rename.old_key.utf8_lossy(), first.line_number)
      fail InvalidTable { line_number, problem }
    }

    rows.add(Row { rename, line_number })
  }

  for _, row in rows.all {
    if rows.overlapping(row.rename.new_key, row.rename.place) is not none {
      fail InvalidTable { line_number: row.line_number, problem: trace_from(row.rename, rows) }
    }
  }

  for _, row in rows.all {
    if row.rename.place is :values(host) and rows.overlapping(host, :directive) is some(other) {
      problem = Problem.renamed_host(host.utf8_lossy(), other.rename.new_key.utf8_lossy())
      fail InvalidTable { line_number: row.line_number, problem }
    }
  }

  Table { renames: rows.all.map((_, row) => row.rename) }
}

fn parse_rename(content: Str) -> Rename {
  match content.words().list() {
    [from, to] => Rename { old_key: parse_key(from), new_key: parse_key(to), place: :anywhere }
    [from, to, "as", "directive"] => Rename {
      old_key: parse_key(from),
      new_key: parse_key(to),
      place: :directive,
    }
    [from, to, "in", host] => Rename {
      old_key: parse_key(from),
      new_key: parse_key(to),
      place: :values(parse_key(host)),
    }
    else => fail Problem.not_two_keys
  }
}

fn parse_key(word: Str) -> Key { Key.of(copy word.bytes) else fail Problem.not_a_key(word) }

// Follows the replacements until they end or come back to a key, to show the operator the whole
// chain or cycle.
fn trace_from(first: Rename, rows: Rows) -> Problem {
  var keys: List<Text> = [first.old_key.utf8_lossy()]
  var seen = Set.of(keys), last = first
  loop {
    keys.push(last.new_key.utf8_lossy())
    if not seen.add(last.new_key.utf8_lossy()) { return :cycle(keys) }
    next = rows.overlapping(last.new_key, last.place) else return :chain(keys)
    last = next.rename
  }
}

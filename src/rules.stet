// Reads and checks the table. Each of its rules has an old key, a replacement and a place where it
// applies, so one old key may have different replacements in places that don't overlap.
import ./syntax { Key }

// Where a rule applies: anywhere, `as directive` or `in HOST`.
pub type Place = anywhere | directive | values(host: Key)

// Whether one word could be in both places.
pub spec fn overlap(a: Place, b: Place) -> Bool { a is :anywhere or b is :anywhere or a == b }

pub data Rule { old_key: Key, new_key: Key, place: Place }

// The form in which words are compared. It's in lower case if case is ignored.
pub spec fn folded(word: [u8], ignore_case: Bool) -> [u8] {
  claim result.size == word.size

  if ignore_case { word.lower_ascii() } else { word }
}

pub fn fold(word: [u8], ignore_case: Bool) -> List<u8> {
  claim result == folded(word, ignore_case)

  if ignore_case { word.lower_ascii() } else { copy word }
}

fn Place.fold(self, ignore_case: Bool) -> Place {
  if self is :values(host) { :values(fold(host, ignore_case)) } else { self }
}

pub type Table { pub readonly rules: List<Rule>, pub readonly ignore_case: Bool }
  // Old keys and HOSTs are kept folded. A replacement keeps its spelling.
  claim every rule in @rules {
    folded(rule.old_key, @ignore_case) == rule.old_key
      and if rule.place is :values(host) { folded(host, @ignore_case) == host }
  }
  // No replacement is itself replaced in the same place, so there's no chain and no cycle.
  claim every first in @rules {
    every second in @rules {
      if overlap(first.place, second.place) {
        folded(first.new_key, @ignore_case) != second.old_key
      }
    }
  }
  // No key has two replacements in one place.
  claim every i in 0..@rules.size {
    every j in 0..@rules.size {
      if @rules[i].old_key == @rules[j].old_key and overlap(@rules[i].place, @rules[j].place) {
        i == j
      }
    }
  }
  // Each HOST is a name that its directive keeps.
  claim every first in @rules {
    every second in @rules {
      if first.place is :values(host) and overlap(second.place, :directive) {
        second.old_key != host
      }
    }
  }

pub data InvalidTable { line_number: Int, problem: Problem }

pub type Problem =
  | not_a_rule  // too few words, or a place that isn't understood
  | not_a_key(word: Text)
  | repeated(key: Text, first_line_number: Int)
  | chain(keys: List<Text>)
  | cycle(keys: List<Text>)
  | renamed_host(host: Text, new_name: Text)

pub fn Problem.message(self) -> Text {
  match self {
    :not_a_rule => "expected an old key and its replacement"
    :not_a_key(word) => "{word} isn't a key, which has only ASCII letters, digits and _ - . $ @"
    :repeated(key, first_line_number) =>
      "{key} already has a replacement, on line {first_line_number}"
    :chain(keys) => "the replacements form a chain: {keys.join(" -> ")}"
    :cycle(keys) => "the replacements form a cycle: {keys.join(" -> ")}"
    :renamed_host(host, new_name) => "{host} is renamed to {new_name}, so write \"in {new_name}\""
  }
}

// A rule as the table spells it.
data Row { rule: Rule, line_number: Int }

// The rules that have been read, in order, and the first for each old key. The maps' keys are
// folded.
type Rows {
  ignore_case: Bool,
  all: Map<(List<u8>, Place), Row> = Map(),
  firsts: Map<List<u8>, Row> = Map(),
}
  claim every key, row in @all {
    key.0 == folded(row.rule.old_key, @ignore_case)
      and key.1 == row.rule.place.fold(@ignore_case)
      and @firsts.has(key.0)
  }

// Returns the first rule for this old key that overlaps the place.
fn Rows.overlapping(self, key: [u8], place: Place) -> read Row? {
  claim if result is none {
    every other, _ in @all {
      not (other.0 == folded(key, @ignore_case) and overlap(other.1, place.fold(@ignore_case)))
    }
  }

  if place is :anywhere { return @firsts.get(fold(key, @ignore_case)) }

  // These two would overlap each other, so there's at most one.
  @all.get((fold(key, @ignore_case), place.fold(@ignore_case)))
    else @all.get((fold(key, @ignore_case), :anywhere))
}

fn Rows.add(edit self, row: Row) {
  key = fold(row.rule.old_key, @ignore_case)
  @all[(copy key, row.rule.place.fold(@ignore_case))] = row
  if not @firsts.has(key) { @firsts[key] = row }
}

// Reads a table that has an old key, its replacement and any place on each line, and `#` comments.
pub fn parse(text: Str, ignore_case: Bool = false) -> Table {
  claim if succeeds { result.ignore_case == ignore_case }

  var rows = Rows { ignore_case }
  for index, line in text.trim_prefix("\u{feff}").lines() {
    invariant every key, _ in rows.all {
      every other, _ in rows.all {
        if key.0 == other.0 and overlap(key.1, other.1) { key == other }
      }
    }

    line_number = index + 1
    (content, _) = line.cut('#')
    if content.is_blank() { continue }

    rule = parse_rule(content) catch problem { fail InvalidTable { line_number, problem } }
    if rows.overlapping(rule.old_key, rule.place) is some(first) {
      problem = Problem.repeated(rule.old_key.utf8_lossy(), first.line_number)
      fail InvalidTable { line_number, problem }
    }

    rows.add(Row { rule, line_number })
  }

  for _, row in rows.all {
    if rows.overlapping(row.rule.new_key, row.rule.place) is not none {
      fail InvalidTable { line_number: row.line_number, problem: trace_from(row.rule, rows) }
    }
  }

  for _, row in rows.all {
    if row.rule.place is :values(host) and rows.overlapping(host, :directive) is some(other) {
      problem = Problem.renamed_host(host.utf8_lossy(), other.rule.new_key.utf8_lossy())
      fail InvalidTable { line_number: row.line_number, problem }
    }
  }

  rules =
    rows.all.map((key, row) => Rule { old_key: key.0, new_key: row.rule.new_key, place: key.1 })
  Table { rules, ignore_case }
}

fn parse_rule(content: Str) -> Rule {
  match content.words().list() {
    [from, to] => Rule { old_key: parse_key(from), new_key: parse_key(to), place: :anywhere }
    [from, to, "as", "directive"] => Rule {
      old_key: parse_key(from),
      new_key: parse_key(to),
      place: :directive,
    }
    [from, to, "in", host] => Rule {
      old_key: parse_key(from),
      new_key: parse_key(to),
      place: :values(parse_key(host)),
    }
    else => fail Problem.not_a_rule
  }
}

fn parse_key(word: Str) -> Key { Key.of(copy word.bytes) else fail Problem.not_a_key(word) }

// Follows the replacements until they end or come back to a key, to show the operator the whole
// chain or cycle.
fn trace_from(first: Rule, rows: Rows) -> Problem {
  var keys: List<Text> = [first.old_key.utf8_lossy()]
  var seen = Set.of([fold(first.old_key, rows.ignore_case)]), last = first
  loop {
    keys.push(last.new_key.utf8_lossy())
    if not seen.add(fold(last.new_key, rows.ignore_case)) { return :cycle(keys) }
    next = rows.overlapping(last.new_key, last.place) else return :chain(keys)
    last = next.rule
  }
}

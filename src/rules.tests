// Returns the table's rules, or why it's refused.
fn outcome(text: Str, ignore_case: Bool = false) -> Text {
  parsed = parse(text, ignore_case) catch e { return "{e.line_number}: {e.problem.message()}" }
  parsed.rules.map(it => it.shown()).join(" ")
}

fn Rule.shown(self) -> Text {
  place = match @place {
    :anywhere => ""
    :directive => "(directive)"
    :values(host) => "(in {host.utf8_lossy()})"
  }

  "{@old_key.utf8_lossy()}={@new_key.utf8_lossy()}{place}"
}

test "a table has a pair of keys on each line" {
  expect outcome("ssl tls\nlog.level\tlog-level\n$a $b") == "ssl=tls log.level=log-level $a=$b"
  expect outcome("\u{feff}# Version 2\r\n\r\n  a   b  # why\r\n") == "a=b"
  expect outcome("") == ""
}

test "two keys may have the same replacement" { expect outcome("a c\nb c") == "a=c b=c" }

test "a key may be part of another key or of a replacement" {
  expect outcome("ssl ssl_mode\nssl_key key") == "ssl=ssl_mode ssl_key=key"
}

test "a line that isn't two keys is refused" {
  expect outcome(each("a b\nc", "a b\nc d e")) == "2: expected an old key and its replacement"
  word = each("\"b\"", "b/c", "b;", "é")
  expect outcome("a {word}")
    == "1: {word} isn't a key, which has only ASCII letters, digits and _ - . $ @"
}

test "a rule may have a place" {
  expect outcome("a b as directive\nc d\tin  e# why\nin as in directive")
    == "a=b(directive) c=d(in e) in=as(in directive)"
}

test "a place of any other form is refused" {
  place =
    each("as", "in", "as value", "as Directive", "IN a", "in a b", "as directive in a", "on a")
  expect outcome("x y {place}") == "1: expected an old key and its replacement"
  expect outcome("x y in a/b")
    == "1: a/b isn't a key, which has only ASCII letters, digits and _ - . $ @"
}

test "a key that's listed twice is refused" {
  expect outcome("a b\n\na c") == "3: a already has a replacement, on line 1"
}

test "a chain is refused, in either order" {
  expect outcome("a b\nb c\nc d") == "1: the replacements form a chain: a -> b -> c -> d"
  expect outcome("b c\na b") == "2: the replacements form a chain: a -> b -> c"
}

test "a cycle is refused" {
  expect outcome("a a") == "1: the replacements form a cycle: a -> a"
  expect outcome("x y\na b\nb a") == "2: the replacements form a cycle: a -> b -> a"
  expect outcome("a b\nb c\nc b") == "1: the replacements form a cycle: a -> b -> c -> b"
}

test "a key may be listed again for another place" {
  expect outcome("a b as directive\na c in x\na d in y") == "a=b(directive) a=c(in x) a=d(in y)"
}

test "a key that's listed again for the same place is refused, with the first line it overlaps" {
  (place, line_number) = each(("", 1), ("as directive", 2), ("in y", 3))
  expect outcome("a b in x\na c as directive\na d in y\na e {place}")
    == "4: a already has a replacement, on line {line_number}"
  expect outcome("a b\na b {place}") == "2: a already has a replacement, on line 1"
}

test "only rules that overlap form a chain or a cycle" {
  expect outcome("yes no in A\nno yes in B") == "yes=no(in A) no=yes(in B)"
  expect outcome("a b as directive\nb c in b") == "a=b(directive) b=c(in b)"
  expect outcome("a b in x\nb c in y\nb d in x\nd e as directive")
    == "1: the replacements form a chain: a -> b -> d"
  expect outcome("a b in x\nb c\nc d in y\nc e in x")
    == "1: the replacements form a chain: a -> b -> c -> d"
  expect outcome(each("a b\nb a in x", "a b in x\nb a", "a b as directive\nb a as directive"))
    == "1: the replacements form a cycle: a -> b -> a"
  expect outcome("a a in x") == "1: the replacements form a cycle: a -> a"
}

test "a HOST that's renamed as a directive is refused, at the first rule that's in it" {
  expect outcome("a b in new\nc d in x\ne f in x\nx new {each("", "as directive")}")
    == `2: x is renamed to new, so write "in new"`
  expect outcome("a b in x\nx y in x") == "a=b(in x) x=y(in x)"
}

test "any other error comes before that of a renamed HOST" {
  (line, message) = each(
    ("c", "expected an old key and its replacement"),
    ("x z", "x already has a replacement, on line 2"),
    ("c c", "the replacements form a cycle: c -> c"),
  )

  expect outcome("a b in x\nx y\n{line}") == "3: {message}"
}

test "if case is ignored, old keys and HOSTs are folded, and replacements aren't" {
  expect outcome("Old@1 New\nYes NO in A\nno yes in B", ignore_case: true)
    == "old@1=New yes=NO(in a) no=yes(in b)"
}

test "rules that clash in another case are refused just if case is ignored" {
  (text, message) = each(
    ("ssl tls\nSSL tls", "2: SSL already has a replacement, on line 1"),
    ("a b in Host\na c in HOST", "2: a already has a replacement, on line 1"),
    ("a B\nb c", "1: the replacements form a chain: a -> B -> c"),
    ("a b in x\nB C in X\nc d in x", "1: the replacements form a chain: a -> b -> C -> d"),
    ("keepalive KeepAlive", "1: the replacements form a cycle: keepalive -> KeepAlive"),
    ("A b\nB a", "1: the replacements form a cycle: A -> b -> a"),
    ("a b in Listen\nLISTEN Bind as directive", `1: Listen is renamed to Bind, so write "in Bind"`),
  )

  expect outcome(text, ignore_case: true) == message
  expect parse(text).rules.size == text.lines().size
}

test "the table's own words are in lower case, even if case is ignored" {
  expect outcome("x y {each("AS DIRECTIVE", "As directive", "as Directive", "IN a")}", true)
    == "1: expected an old key and its replacement"
}

type Name = a | b | c | d | e

test "a table is accepted unless a key repeats or is also a replacement" (pairs: [(Name, Name)]) {
  text = pairs.map(((from, to)) => "{from.name} {to.name}\n").join("")
  is_valid = pairs.all(((from, to)) => {
    pairs.count(other => other.0 == from) == 1 and not pairs.any(other => other.0 == to)
  })

  if is_valid {
    expect outcome(text) == pairs.map(((from, to)) => "{from.name}={to.name}").join(" ")
  } else {
    expect parse(text) fails InvalidTable { .. }
  }
}

// Each rule is an old key, its replacement, and its place as the table has it.
fn is_acceptable(rules: [(Str, Str, Str)]) -> Bool {
  for i, (from, to, place) in rules {
    for j, (other_from, _, other_place) in rules {
      overlaps = place == "" or other_place == "" or place == other_place
      if overlaps and (to == other_from or (from == other_from and i != j)) { return false }
      if other_place == "in {from}" and place is "" | "as directive" { return false }
    }
  }

  true
}

test "each table of three rules is accepted just if they don't clash" {
  var rules = List<(Str, Str, Str)>()
  for (from, to) in [("a", "b"), ("a", "c"), ("b", "a"), ("b", "c"), ("c", "c"), ("c", "d")] {
    for place in ["", "as directive", "in a", "in b"] { rules.push((from, to, place)) }
  }

  for first in rules {
    for second in rules {
      for third in rules {
        chosen = [first, second, third]
        text = chosen.map(((from, to, place)) => "{from} {to} {place}\n").join("")
        is_accepted = (parse(text).rules.size == 3) catch _ { false }
        expect (text, is_accepted) == (text, is_acceptable(chosen))
      }
    }
  }
}

test "if case is ignored, two rules are accepted just if they would be in lower case" {
  var rules = List<(Str, Str, Str)>()
  for from in ["a", "A", "b", "B"] {
    for to in ["a", "A", "b", "B", "C"] {
      for place in ["", "as directive", "in a", "in A", "in B"] { rules.push((from, to, place)) }
    }
  }

  for first in rules {
    for second in rules {
      text = [first, second].map(((from, to, place)) => "{from} {to} {place}\n").join("")
      is_accepted = (parse(text, ignore_case: true).rules.size == 2) catch _ { false }
      is_accepted_in_lower_case = (parse(text.lower_ascii()).rules.size == 2) catch _ { false }
      expect (text, is_accepted) == (text, is_accepted_in_lower_case)
    }
  }
}

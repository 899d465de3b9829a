import ./samples { sample }

fn actions(steps: Str) -> List<Action> { parse(sample(steps)).steps.map(step => step.action) }

test "a line has a step for each piece that it lists" {
  text = sample("cut 55 mm from b as x, y  # two;;apply aged to y,b")
  parsed = parse(each(text, "\u{feff}" + text.replace("\n", "\r\n")))
  expect parsed.saw == 3 and parsed.bar_length is none and parsed.names == ["b", "x", "y"]
  expect parsed.steps == [
    Step { line: 101, action: :use(0, :cut(1, 55)) },
    Step { line: 101, action: :use(0, :cut(2, 55)) },
    Step { line: 103, action: :use(2, :treat("aged")) },
    Step { line: 103, action: :use(0, :treat("aged")) },
  ]
}

test "each name after 'enough' or 'at least' is a blank, and those words can still be names" {
  parsed = parse(
    sample(
      "cut enough from b as enough, at; cut at least 2.5 mm from at as least; cut 1 mm from enough as x"
    )
  )
  expect parsed.names == ["b", "enough", "at", "least", "x"]
  expect parsed.blanks.keys() == [1, 2, 3]
  expect parsed.blanks.values() == [:enough, :enough, :at_least(2.5)]
}

test "a branch has two arms, with or without an else" {
  aged: Action = :use(0, :treat("aged"))
  expect actions("run scan on b; if failed; stop; end")[1..]
    == [:if_failed(101), :stop, :otherwise, :end]
  expect actions("run scan on b; if failed; else; apply aged to b; stop; end")[1..]
    == [:if_failed(101), :otherwise, aged, :stop, :end]
}

test "each mistake in a step is named, with its line" {
  unreached = "this line is never reached, since every branch has stopped"
  (steps, line, message) = each(
    ("cut 5 in from b as x", 101, "expected 'cut LENGTH mm from PIECE as NAME, ...'"),
    ("cut enough b as x", 101, "expected 'cut enough from PIECE as NAME, ...'"),
    (
      "cut at least 5 from b as x",
      101,
      "expected 'cut at least LENGTH mm from PIECE as NAME, ...'",
    ),
    ("cut at least 0 mm from b as x", 101, "this length has to be more than 0 mm"),
    ("cut enough from x as x", 101, "'x' is neither the bar nor a piece that's cut above"),
    ("cut enough from b as x, x", 101, "there is already a piece named 'x'"),
    ("cut 5 mm from x as x", 101, "'x' is neither the bar nor a piece that's cut above"),
    ("cut 5 mm from b as x; cut 5 mm from b as x", 102, "there is already a piece named 'x'"),
    ("cut 5 mm from b as b", 101, "there is already a piece named 'b'"),
    ("apply aged on b", 101, "expected 'apply TREATMENT to PIECE, ...'"),
    ("apply agd to b", 101, "'agd' isn't listed in a 'treatments' line above"),
    ("apply aged,bent to b", 101, "expected one treatment"),
    ("run pul on b", 101, "no test is named 'pul'"),
    ("run scan on b, b", 101, "'b' is listed twice"),
    ("run scan on b; saw 1 mm", 102, "'saw' has to come before the first step"),
    ("apply aged to b; if failed", 102, "'if failed' has to come straight after a 'run' line"),
    ("run scan on b; if failed; stop", 102, "this 'if failed' has no 'end'"),
    ("run scan on b; if failed; else; else", 104, "this 'if failed' already has an 'else'"),
    ("else", 101, "this 'else' has no 'if failed'"),
    ("end", 101, "this 'end' has no 'if failed'"),
    ("stop now", 101, "'stop' has to be alone on its line"),
    ("stop; run scan on b", 102, unreached),
    ("run scan on b; if failed; stop; else; stop; end; stop", 107, unreached),
    ("test t", 101, "test t has no 'end'"),
    ("# nothing", 101, "the plan has no steps"),
  )
  expect parse(sample(steps)) fails Invalid { line, message }
}

expect parse("") fails Invalid { line: 1, message: "the plan needs a 'saw' line" }
expect parse("saw 3 mm\nstop") fails Invalid { line: 2, message: "the plan needs a 'bar' line" }

test "no kind of cut takes a range for one piece, wherever it is in the list" {
  stem = each("c", "KV_", "H4471-", "a1.", "a1..b", "Stück", "試")
  (first, last) = each(("1", "3"), ("1", "12"), ("09", "10"), ("12", "1"), ("2", "2"))
  range = stem + first + each("-", "..") + stem + last
  for size in ["5 mm", "enough", "at least 5 mm"] {
    for list in [range, "x, {range}", "{range},x"] {
      expect parse(sample("cut {size} from b as {list}")) fails Invalid { line: 101, message }
        and message.starts_with("'{range}' looks like a range")
    }
  }
}

test "of all the short names, just the ranges are refused" {
  var names: List<Text> = ["c"]
  for size in 1..8 {
    longest = names.filter(name => name.size == size)
    for next in ["c", "1", "-", "."] { names.append(longest.map(name => name + next)) }
  }

  var ranges = Set<Text>()
  numbers = ["1", "11", "111", "1111"]
  for stem in names.filter(name => name.size <= 2) {
    for first in numbers {
      for last in numbers {
        ranges.extend(["{stem}{first}-{stem}{last}", "{stem}{first}..{stem}{last}"])
      }
    }
  }

  for name in names {
    text = "saw 3 mm\nbar b\ncut 5 mm from b as {name}"
    if ranges.has(name) {
      expect parse(text) fails Invalid { line: 3, .. }
    } else {
      expect parse(text).names == ["b", name]
    }
  }
}

test "a range has the very same text twice, and only a cut's new name can be one" {
  text = """
    saw 3 mm; bar b1-b2; treatments q1-q2
    test t1..t2; length 5 mm; condition any; harmless; end
    cut 5 mm from b1-b2 as a1-b2, C1-c3, c1-c2-c3, ac1-c3, ä1-ö3
    """
  expect parse(text.replace(";", "\n")).steps.size == 5
}

test "specimens that are numbered with a '#' aren't taken for a comment" {
  names = each("t#1, t#2, t#3", "specimen #1, specimen #2")
  text = sample("cut 100 mm from b as {names}; run pull on {names}")
  expect parse(text) fails Invalid { line: 101, .. }
}

test "however a line labels its pieces, each is cut or the line is refused" {
  mark = Char(u8(each(33..127)))
  if mark == ',' { return }  // This is what separates the pieces.

  label = each("", " ", "\t", "-") + "{mark}" + each("", "1", "a", "A", "ä", "-1", "{mark}1")
  parsed = parse(sample("") + "cut 100 mm from b as x{label}, y{label}, z{label}") catch e {
    expect e.line == 101
    return
  }

  expect parsed.names == ["b", "x{label}", "y{label}", "z{label}"] and parsed.steps.size == 3
}

test "however a bar is numbered, its length is read or the line is refused" {
  mark = Char(u8(each(33..127)))
  label = each("", " ") + "{mark}" + each("", " ") + each("", "4471", "A471", "A")
  parsed = parse("saw 3 mm\nbar heat{label} 150 mm\nstop") catch e {
    expect e.line == 2
    return
  }

  expect parsed.bar_length == 150
}

test "a comment on every line changes nothing" {
  text = sample("cut 100 mm from b as x, y; run pull on x; if failed; stop; else; end")
    .replace("bar b", "bar b 500 mm")
  comment = each(
    "#",
    "# note",
    "#\tnote",
    " #\u{a0}note",
    "\t# 2 spares",
    " # like t#1 and #2",
    "\n#note",
    "\n ## note",
    "\n #2",
  )
  parsed = parse(text.lines().map(line => "{line}{comment}\n").join(""))
  plain = parse(text.replace("\n", "\n".repeat(1 + comment.count("\n"))))
  expect parsed.steps == plain.steps and parsed.bar_length == 500
}

test "after the words of any line, a comment needs white space after its '#'" {
  lines = sample("cut 100 mm from b as x; run pull on x; if failed; stop; else; end").lines()
  comment = each(" #note", " ## note", " #2", " #-", " #ä", "#note", "#\u{a0}note")
  for at, line in lines {
    if line.is_blank() { continue }
    expect parse(lines[..at + 1].join("\n") + comment) fails Invalid { line: number, message }
      and number == at + 1
      and message.ends_with("put a space after the '#'")
  }
}

test "a bar with no length may have a comment, unless that has a digit" {
  for comment in ["#", "# as rolled", "# heat #A"] {
    expect parse("saw 3 mm\nbar H4471 {comment}\nstop").bar_length is none
  }

  for comment in ["# 4471", "# heat A471, as rolled", "# see #2"] {
    expect parse("saw 3 mm\nbar b {comment}\nstop") fails Invalid { line: 2, message }
      and message.contains("write 'bar NAME LENGTH mm'")
  }
}

test "a comment that ends in a lone CR doesn't hide the next step" {
  text = sample("cut 100 mm from b as x; run pull on x  # first\rrun pull on x")
  expect parse(text) fails Invalid { line: 102, .. }
}

test "after any of Unicode's line endings, the next step is read or the plan is refused" {
  ending =
    each("\n", "\r\n", "\r\r\n", "\n\r", "\r", "\u{b}", "\u{c}", "\u{85}", "\u{2028}", "\u{2029}")
  line = each("", "#", "# note", "run scan on b", "run scan on b  # note")
  parsed = parse(sample("run scan on b; {line}{ending}apply aged to b")) catch e {
    expect e.line == 102 and not ending.has('\n')
    return
  }

  expect parsed.steps.last()?.action == :use(0, :treat("aged"))
}

import ./comments
import ./words { Mistake }

// Semicolons stand for line breaks.
fn declare(text: Str) -> Declarations {
  var declared = Declarations.new()
  for line in text.split(';') { declared.add_line(comments.split(line).words) }
  declared
}

test "the saw and the bar" {
  declared = declare("saw 0 mm; bar sample 900.5 mm")
  expect declared.saw == 0 and declared.bar == Bar { name: "sample", length: 900.5 }
  expect declare("bar sample").bar == Bar { name: "sample", length: none }
}

test "a test's length, conditions and effect" {
  declared = declare(
    "treatments a, b; test t; length 5 to 9 mm; condition untreated; condition a, b; leaves b; end"
  )
  method = declared.method("t")
  expect method.shortest == 5 and method.longest == 9
  expect method.conditions == :one_of([[], ["a", "b"]]) and method.effect == :leaves(["b"])
  expect read_lengths(["5", "mm"]) == (5, 5)
  expect read_lengths(["at", "least", "5", "mm"]) == (5, none)
}

test "each mistake in a declaration is named" {
  (text, message) = each(
    ("saw 3", "expected 'saw WIDTH mm'"),
    ("saw 3 mm; saw 2 mm", "the saw is already given"),
    ("bar a; bar b", "the bar is already given"),
    ("bar a 9 in", "expected 'bar NAME' or 'bar NAME LENGTH mm'"),
    ("treatments any", "'any' can't be a treatment's name"),
    ("test", "expected 'test NAME'"),
    ("test t; length 9 to 5 mm", "the shorter length has to come first"),
    ("test t; condition aged", "'aged' isn't listed in a 'treatments' line above"),
    ("test t; condition any; condition untreated", "this test already takes any condition"),
    ("test t; destroys; harmless", "what this test does to its piece is already given"),
    ("test t; condition any; destroys; end", "test t needs a 'length' line"),
    ("test t; length 5 mm; destroys; end", "test t needs a 'condition' line"),
    ("test t; length 5 mm; condition any; end", "test t needs 'destroys', 'leaves' or 'harmless'"),
    (
      "test t; length 5 mm; condition any; harmless; end; test t",
      "there is already a test named 't'",
    ),
  )
  expect declare(text) fails Mistake { message }
}

// Reads the small parts of a plan's lines: words, names, lists and lengths.
import unicode
import ./length { Length, PositiveLength }

// What's wrong with a line. The parser adds the line's number.
pub data Mistake { message: Text }

pub fn mistake(message: Str) -> Mistake { Mistake { message } }

// Returns the words that come before any comment.
pub fn of_line(line: Str) -> List<Str> {
  if unicode.trim(line).chars.any(is_line_break) {
    fail mistake("there is another kind of line break in this line: end each line with LF or CR LF")
  }

  (before, after) = line.cut('#')
  words = before.words().list()
  comment = after else return words
  if may_be_label(before, comment) {
    fail mistake(
      "a name can't have a '#' in it: write it like 's-A', "
        + "or to start a comment, put a space after the '#'"
    )
  }

  if words is ["bar", _] and comment.chars.any(c => c.is_digit()) {
    fail mistake(
      "this comment has a digit, so it may hide the bar's length: "
        + "write 'bar NAME LENGTH mm' before the '#', or put the comment on a line of its own"
    )
  }

  words
}

// An editor may start a new line at these, so a comment that ran past one could hide a step.
fn is_line_break(c: Char) -> Bool {
  c is '\r' | '\u{b}' | '\u{c}' | '\u{85}' | '\u{2028}' | '\u{2029}'
}

// Whether the '#' between these may label a specimen, as in `t#a` or `s #A`. To take that for a
// comment would drop the rest of a list without a word.
fn may_be_label(before: Str, after: Str) -> Bool {
  next = after.chars.first() else return false
  if before.is_blank() or after[0].is_space() { return false }

  // A space that isn't ASCII doesn't end a word, so it's only enough if the '#' isn't inside one.
  not (next.is_space() and before[before.size - 1].is_space())
}

// A name starts with a letter, so that a misplaced length can't be taken for one.
pub fn name(word: Str) -> Text {
  chars = word.char_list()
  is_name = chars.first() is some(first)
    and unicode.is_letter(first)
    and chars.all(c => unicode.is_letter(c) or c is '0'..='9' | '-' | '_' | '.')
  if not is_name {
    fail mistake("'{word}' isn't a name: use a letter, then letters, digits, '-', '_' or '.'")
  }

  word
}

const digits = ascii_set("0123456789")

// Whether a name is the same text twice, each time with a number, as in `c1-c3` or `KV_1..KV_12`.
pub fn is_range(word: Str) -> Bool {
  front = without_number(word) else return false
  for joint in ["-", ".."] {
    for at in 0..front.size {
      if front.bytes[at..].starts_with(joint)
          and without_number(front[..at]) == front[at + joint.size..] {
        return true
      }
    }
  }

  false
}

// Returns none if the word doesn't end in a number.
fn without_number(word: Str) -> Str? {
  stem = word.trim_end_chars(digits)
  if stem.size < word.size { stem } else { none }
}

// Reads one or more names with commas between them.
pub fn names(words: [Str]) -> List<Text> {
  words.join(" ").split(',').list().map(item => {
    [word] = item.words().list() else fail mistake("expected names with commas between them")
    name(word)
  })
}

pub fn length_or_zero(word: Str) -> Length {
  length.parse(word)
    else fail mistake("'{word}' isn't a length: write it like 55 or 3.175, with up to 3 decimals")
}

pub fn positive_length(word: Str) -> PositiveLength {
  PositiveLength.of(length_or_zero(word)) else fail mistake("this length has to be more than 0 mm")
}

expect of_line("  cut\t5 mm# five") == ["cut", "5", "mm"]
expect of_line("  #1 is the first") == []
expect names(["a,b", ",", "Stück-1.2"]) == ["a", "b", "Stück-1.2"]
expect names(["a", "b"]) fails Mistake { .. }
expect names(["a,"]) fails Mistake { .. }
expect names([]) fails Mistake { .. }
expect name("900") fails Mistake { .. }
expect positive_length("0.000") fails Mistake { .. }

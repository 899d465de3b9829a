// Reads the small parts of a plan's lines: words, names, lists and lengths.
import unicode
import ./length { Length, PositiveLength }

// What's wrong with a line. The parser adds the line's number.
pub data Mistake { message: Text }

pub fn mistake(message: Str) -> Mistake { Mistake { message } }

// A name starts with a letter, so that a misplaced length can't be taken for one.
pub fn name(word: Str) -> Text {
  chars = word.char_list()
  is_name = chars.first() is some(first)
    and unicode.is_letter(first)
    and chars.all(c => unicode.is_letter(c) or c is '0'..='9' | '-' | '_' | '.')
  if not is_name {
    fail mistake("'{word}' isn't a name: use a letter, then letters, digits, '-', '_' or '.'")
  }

  word
}

const digits = ascii_set("0123456789")

// Whether a name is the same text twice, each time with a number, as in `c1-c3` or `KV_1..KV_12`.
pub fn is_range(word: Str) -> Bool {
  front = without_number(word) else return false
  for joint in ["-", ".."] {
    for at in 0..front.size {
      if front.bytes[at..].starts_with(joint)
          and without_number(front[..at]) == front[at + joint.size..] {
        return true
      }
    }
  }

  false
}

// Returns none if the word doesn't end in a number.
fn without_number(word: Str) -> Str? {
  stem = word.trim_end_chars(digits)
  if stem.size < word.size { stem } else { none }
}

// Reads one or more names with commas between them.
pub fn names(words: [Str]) -> List<Text> {
  words.join(" ").split(',').list().map(item => {
    [word] = item.words().list() else fail mistake("expected names with commas between them")
    name(word)
  })
}

pub fn length_or_zero(word: Str) -> Length {
  length.parse(word)
    else fail mistake("'{word}' isn't a length: write it like 55 or 3.175, with up to 3 decimals")
}

pub fn positive_length(word: Str) -> PositiveLength {
  PositiveLength.of(length_or_zero(word)) else fail mistake("this length has to be more than 0 mm")
}

expect names(["a,b", ",", "Stück-1.2"]) == ["a", "b", "Stück-1.2"]
expect names(["a", "b"]) fails Mistake { .. }
expect names(["a,"]) fails Mistake { .. }
expect names([]) fails Mistake { .. }
expect name("900") fails Mistake { .. }
expect positive_length("0.000") fails Mistake { .. }

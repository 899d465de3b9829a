// Separates a line's words from its comment, and refuses a comment that may hide part of the plan.
import unicode
import ./words { mistake }

// `comment` is what follows the first '#'. It's empty if the line has none.
pub data Line { words: List<Str>, comment: Str }

// Fails if the line has a line break inside it, or if its '#' may be part of a name.
pub fn split(line: Str) -> Line {
  refuse_line_breaks(line)
  (before, after) = line.cut('#')
  comment = after else ""
  refuse_label(before, comment)
  Line { words: before.words().list(), comment }
}

fn refuse_line_breaks(line: Str) {
  if unicode.trim(line).chars.any(is_line_break) {
    fail mistake("there is another kind of line break in this line: end each line with LF or CR LF")
  }
}

// An editor may start a new line at these, so a comment that ran past one could hide a step.
fn is_line_break(c: Char) -> Bool {
  c is '\r' | '\u{b}' | '\u{c}' | '\u{85}' | '\u{2028}' | '\u{2029}'
}

fn refuse_label(before: Str, after: Str) {
  if may_be_label(before, after) {
    fail mistake(
      "a name can't have a '#' in it: write it like 's-A', "
        + "or to start a comment, put a space after the '#'"
    )
  }
}

// Whether the '#' between these may label a specimen, as in `t#a` or `s #A`. To take that for a
// comment would drop the rest of a list without a word.
fn may_be_label(before: Str, after: Str) -> Bool {
  next = after.chars.first() else return false
  if before.is_blank() or separates_words(after[0]) { return false }

  // Unicode's other spaces, such as a no-break space, are only enough if the '#' starts a word.
  is_inside_word = not separates_words(before[before.size - 1])
  is_inside_word or not is_unicode_space(next)
}

// Only ASCII white space does.
fn separates_words(byte: u8) -> Bool { byte.is_space() }

fn is_unicode_space(c: Char) -> Bool { c.is_space() }

expect split("  cut\t5 mm# five") == Line { words: ["cut", "5", "mm"], comment: " five" }
expect split("  #1 is the first").words == []

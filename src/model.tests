// Random plans, and a slow, plain model that follows one branch of them at a time. It shares only
// the types of its findings with the program.
import random
import ./cases { Trouble }
import ./length { Mm }

pub type Line =
  | cut(parent: Int, pieces: List<Int>, length: Int)
  | cut_blanks(parent: Int, pieces: List<Int>, minimum: Int?)
  | apply(pieces: List<Int>, treatment: Text)
  | run(pieces: List<Int>, test: Test)
  | if_failed
  | otherwise
  | end
  | stop

pub table Test | low: Int | high: Int? | conditions: Str    | effect: Str {
  pull         | 2        | 4          | "untreated"        | "destroys"
  notch        | 1        | none       | "a, b|b"           | "destroys"
  bend         | 3        | 9          | "untreated|a"      | "leaves b"
  scan         | 2        | none       | "any"              | "harmless"
  probe        | 1        | 20         | "a|a, a|untreated" | "harmless"
}

// The steps start at line 101, and the bar is piece 0.
pub data Sketch {
  saw: Int,
  lines: List<Line> = [],
  pieces: Int = 1,
  blank_lengths: Map<Int, Mm> = Map(),
  // The blank that's being sized, which gets its length whatever state its parent is in.
  granted: Int? = none,
}

pub fn random_sketch(edit rng: random.Rng) -> Sketch {
  var sketch = Sketch { saw: rng.below(3) }
  _ = sketch.add_block(edit rng, 1 + rng.below(14))
  sketch
}

// Turns some of a random plan's cuts into blanks, which `size_blanks` then has to size.
pub fn random_sketch_with_blanks(edit rng: random.Rng) -> Sketch {
  var sketch = random_sketch(edit rng)
  for index in 0..sketch.lines.size {
    :cut(parent, pieces, length) = sketch.lines[index] else continue
    is_mentioned = pieces.all(piece => sketch.lines.any(line => line.uses(piece)))
    if rng.below(if is_mentioned { 2 } else { 12 }) == 0 {
      sketch.lines[index] = :cut_blanks(parent, pieces, none)
    } else if rng.below(2) == 0 {
      sketch.lines[index] = :cut_blanks(parent, pieces, length)
    }
  }

  sketch
}

fn Line.uses(self, piece: Int) -> Bool {
  match self {
    :cut(parent, _, _) | :cut_blanks(parent, _, _) => parent == piece
    :apply(pieces, _) | :run(pieces, _) => pieces.has(piece)
    else => false
  }
}

// Returns whether any branch goes on after the block.
fn Sketch.add_block(edit self, edit rng: random.Rng, size: Int) -> Bool {
  for _ in 0..size {
    piece = if rng.below(2) == 0 { 0 } else { rng.below(@pieces) }
    test = if piece == 0 and rng.below(4) > 0 { Test.scan } else { Test.all[rng.below(5)] }
    count = if rng.below(4) == 0 { 2 + rng.below(2) } else { 1 }
    var listed: List<Int> = [piece]
    for _ in 1..count { listed.push_unique(rng.below(@pieces)) }
    match rng.below(10) {
      0..=3 => @add_cut(piece, count, 1 + rng.below(6))
      4 | 5 => @lines.push(:apply(listed, if rng.below(2) == 0 { "a" } else { "b" }))
      6..=8 if @test_lines().size < 6 => {
        @lines.extend([:run(listed, test), :if_failed])
        failure_goes_on = @add_arm(edit rng)
        has_else = rng.below(2) == 0
        if has_else { @lines.push(:otherwise) }
        pass_goes_on = not has_else or @add_arm(edit rng)
        @lines.push(:end)
        if not failure_goes_on and not pass_goes_on { return false }
      }
      else => @lines.push(:run(listed, test))
    }
  }

  true
}

pub fn Sketch.add_cut(edit self, parent: Int, count: Int, length: Int) {
  @lines.push(:cut(parent, List.filled_by(count, n => @pieces + n), length))
  @pieces += count
}

fn Sketch.add_arm(edit self, edit rng: random.Rng) -> Bool {
  if not @add_block(edit rng, rng.below(4)) { return false }
  if rng.below(6) > 0 { return true }
  @lines.push(:stop)
  false
}

pub fn Sketch.text(self) -> Text {
  var text = "saw {@saw} mm\nbar p0\ntreatments a, b\n"
  for test in Test.all {
    range = if test.high is some(high) { "{test.low} to {high}" } else { "at least {test.low}" }
    text.add("test {test.name}\nlength {range} mm\n{test.effect}\n")
    for condition in test.conditions.split('|') { text.add("condition {condition}\n") }
    text.add("end\n")
  }

  text.add("\n".repeat(100 - text.count("\n")))
  text + @lines.map(line => line.text()).join("\n")
}

fn Line.text(self) -> Text {
  match self {
    :cut(parent, pieces, length) => "cut {length} mm from p{parent} as {names(pieces)}"
    :cut_blanks(parent, pieces, minimum) => {
      size = if minimum is some(least) { "at least {least} mm" } else { "enough" }
      "cut {size} from p{parent} as {names(pieces)}"
    }
    :apply(pieces, treatment) => "apply {treatment} to {names(pieces)}"
    :run(pieces, test) => "run {test.name} on {names(pieces)}"
    :if_failed => "if failed"
    :otherwise => "else"
    :end => "end"
    :stop => "stop"
  }
}

fn names(pieces: [Int]) -> Text { pieces.map(piece => "p{piece}").join(", ") }

// The lines of the tests that decide a branch.
fn Sketch.test_lines(self) -> List<Int> {
  var found = List<Int>()
  for index, line in @lines {
    if line is :if_failed { found.push(100 + index) }
  }

  found
}

// A piece that couldn't be cut is there with no steel, as none.
pub data Steel { length: Mm, history: List<Text>, spent: Trouble? = none }

// One of the things that a line does. A cut has one for each `new_piece`.
pub data Use { line: Int, piece: Int, new_piece: Int? = none }

pub data Branch {
  failing: List<Int>,
  reached: List<Use> = [],
  findings: List<(Use, Trouble)> = [],
  // Each cut that was made, with its new piece and what it left of the parent.
  cuts: List<(Use, Steel, Mm)> = [],
  pieces: Map<Int, Steel?> = Map(),
  sawdust: Mm = 0,
}

pub fn Sketch.every_branch(self, bar: Mm) -> List<Branch> {
  var choices: List<List<Int>> = [[]]
  for line in @test_lines() { choices = choices + choices.map(failing => failing + [line]) }
  choices.map(failing => @follow(failing, bar))
}

// Picks a branch, and returns the `run` lines that fail on it, in order.
pub fn Sketch.random_failures(self, edit rng: random.Rng) -> List<Int> {
  var failing = List<Int>()
  for index, line in @lines {
    if line is :run(_, _) and rng.below(2) == 0 { failing.push(101 + index) }
  }

  reached = @follow(failing, 0).reached
  failing.filter(line => reached.any(use => use.line == line))
}

const no_steel: Trouble = :unfit(:spent(:used_up(0)))

fn untreated(length: Mm) -> Steel {
  Steel { length, history: [], spent: if length == 0 { no_steel } else { none } }
}

pub fn Sketch.follow(self, failing: [Int], bar: Mm) -> Branch {
  var branch = Branch { failing }, is_taken = List<Bool>()
  branch.pieces[0] = untreated(bar)
  for index, line in @lines {
    number = 101 + index
    match line {
      :if_failed => is_taken.push(failing.has(number - 1))
      :otherwise => is_taken[is_taken.size - 1] = not is_taken[is_taken.size - 1]
      :end => _ = is_taken.pop()
      _ if is_taken.has(false) => {}
      :stop => break
      :cut(parent, pieces, _) | :cut_blanks(parent, pieces, _) => for new_piece in pieces {
        length = if line is :cut(_, _, fixed) { Mm(fixed) } else { @blank_lengths[new_piece] }
        branch.pieces[new_piece] = none
        branch.perform(line, Use { line: number, piece: parent, new_piece }, Mm(@saw), length)
        if @granted == new_piece { branch.pieces[new_piece] = untreated(length) }
      }
      :apply(pieces, _) | :run(pieces, _) => for piece in pieces {
        branch.perform(line, Use { line: number, piece }, Mm(@saw))
      }
    }
  }

  branch
}

fn Branch.perform(edit self, line: Line, use: Use, saw: Mm, length: Mm = 0) {
  Use { line: number, piece, .. } = use
  @reached.push(use)
  entry = @pieces.get(piece) else return @findings.push((use, :not_cut))
  var steel = entry else return
  if steel.spent is some(trouble) { return @findings.push((use, trouble)) }

  if line is :apply(_, treatment) { steel.history.push(treatment) }
  if line is :run(_, test) {
    for trouble in steel.troubles(test) { @findings.push((use, trouble)) }
    if test.effect == "destroys" { steel.spent = :unfit(:spent(:destroyed(number))) }
    if test.effect == "leaves b" { steel.history.push("b") }
  }

  if use.new_piece is some(new_piece) {
    if steel.length < length {
      @findings.push((use, :unfit(:too_short(steel.length, length))))
      steel.spent = :unfit(:spent(:ran_out(number)))
    } else {
      @pieces[new_piece] = Steel { length: length, history: steel.history }
      behind = steel.length - length
      steel.length = if behind > saw { behind - saw } else { 0 }
      @sawdust += behind - steel.length
      @cuts.push((use, Steel { length, history: steel.history }, steel.length))
      if behind <= saw { steel.spent = :unfit(:spent(:used_up(number))) }
    }
  }

  @pieces[piece] = steel
}

fn Steel.troubles(self, test: Test) -> List<Trouble> {
  var found = List<Trouble>()
  if @length < Mm(test.low) { found.push(:unfit(:too_short(@length, Mm(test.low)))) }
  if test.high is some(high) and @length > Mm(high) {
    found.push(:unfit(:too_long(@length, Mm(high))))
  }

  accepted = test.conditions.split('|').list().map(condition => {
    condition.split_text(", ").list().filter(word => word != "untreated").map(word => Text(word))
  })

  if test.conditions != "any" and not accepted.has(@history) {
    found.push(:unfit(:wrong_condition(@history, accepted)))
  }

  found
}

// `failing` has the lines of the failures that the report names, or is none for a stated minimum.
pub data Blank { line: Int, piece: Int, length: Mm, failing: List<Int>? }

pub data UnusedBlank { line: Int, piece: Int }

// Finds each blank's length by trying lengths on every branch that goes on from its cut.
pub fn Sketch.size_blanks(edit self) -> List<Blank> fails UnusedBlank {
  var cuts = List<(Use, Int?)>()
  for index, line in @lines {
    :cut_blanks(parent, pieces, minimum) = line else continue
    for piece in pieces {
      cuts.push((Use { line: 101 + index, piece: parent, new_piece: piece }, minimum))
      @blank_lengths[piece] = 1
    }
  }

  for (cut, minimum) in cuts {
    is_used = @branches_from(cut, 1).any(branch => {
      branch.reached.any(
        use => use.piece == cut.made() and @lines[use.line - 101] is not :apply(_, _)
      )
    })

    if minimum is none and not is_used { fail UnusedBlank { line: cut.line, piece: cut.made() } }
  }

  var blanks = List<Blank>()
  for (cut, minimum) in reverse cuts {
    need = @least_that_does(cut)
    blank = if minimum is some(least) and Mm(least) >= need {
      Blank { line: cut.line, piece: cut.made(), length: Mm(least), failing: none }
    } else {
      // Of those that run short, this one passes at the first test where it differs from any other.
      short = @short_branches(cut, need - 0.001)
      failing = short.min_by(lines => lines.map(line => -line)) else panic("none runs short")
      Blank { line: cut.line, piece: cut.made(), length: need, failing: copy failing }
    }

    @blank_lengths[blank.piece] = blank.length
    blanks.insert(0, blank)
  }

  blanks
}

pub fn Use.made(self) -> Int { @new_piece else panic("it isn't a cut") }

// Searches by halves, for a length of up to 1,000 mm.
fn Sketch.least_that_does(self, cut: Use) -> Mm {
  var too_short = -1, enough = 1_000_000
  while enough - too_short > 1 {
    middle = (too_short + enough) / 2
    if @short_branches(cut, Mm(0.001) * middle).is_empty() {
      enough = middle
    } else {
      too_short = middle
    }
  }

  Mm(0.001) * enough
}

// For each branch on which a blank of this length runs short, the tests that fail after its cut.
fn Sketch.short_branches(self, cut: Use, length: Mm) -> List<List<Int>> {
  short = @branches_from(cut, length).filter(branch => branch.runs_short_of(cut.made()))
  short.map(branch => branch.failing.filter(line => line > cut.line))
}

fn Sketch.branches_from(self, cut: Use, length: Mm) -> List<Branch> {
  var trial = Sketch { ..self, granted: cut.made() }
  trial.blank_lengths[cut.made()] = length
  trial.every_branch(0).filter(branch => branch.reached.has(cut))
}

pub fn Branch.runs_short_of(self, piece: Int) -> Bool {
  @findings.any(((use, trouble)) => {
    use.piece == piece and trouble is :unfit(:too_short(_, _) | :spent(:used_up(_) | :ran_out(_)))
  })
}

// Turns a plan's text into steps. It refuses what's wrong on its face, such as an unknown name, and
// leaves what depends on a piece's state to the checker.
import ./comments
import ./declarations { Declarations }
import ./length { PositiveLength }
import ./plan { Action, Blank, PieceId, Plan, Step }
import ./words { mistake }

pub data Invalid { line: Int, message: Text }

type Parser {
  declared: Declarations = Declarations.new(),
  pieces: Map<Text, PieceId> = Map(),
  steps: List<Step> = [],
  blanks: Map<PieceId, Blank> = Map(),
  open_ifs: List<OpenIf> = [],
  is_reachable: Bool = true,
}
  claim plan.are_pieces_apart(@steps, @pieces.size)
  claim every _, piece in @pieces { piece < @pieces.size }

type OpenIf { line: Int, has_else: Bool = false, failure_goes_on: Bool = false }

pub fn parse(text: Str) -> Plan {
  var parser = Parser {}
  lines = text.lines()
  for index, line in lines {
    parser.read_line(line, index + 1) catch e {
      fail Invalid { line: index + 1, message: e.message }
    }
  }

  if parser.open_ifs.last() is some(open) {
    fail Invalid { line: open.line, message: "this 'if failed' has no 'end'" }
  }

  parser.finish() catch e {
    fail Invalid { line: max(lines.size, 1), message: e.message }
  }
}

fn Parser.finish(self) -> Plan {
  if @declared.unfinished_test() is some(name) { fail mistake("test {name} has no 'end'") }
  saw = @declared.saw else fail mistake("the plan needs a 'saw' line")
  bar = @declared.bar else fail mistake("the plan needs a 'bar' line")
  if @steps.is_empty() { fail mistake("the plan has no steps") }
  Plan.new(saw, bar.length, @pieces.keys(), @steps, @blanks)
}

fn Parser.read_line(edit self, text: Str, number: Int) {
  line = comments.split(text)
  declarations.refuse_hidden_bar_length(line.words, line.comment)
  @add_line(line.words, number)
}

fn Parser.add_line(edit self, line: [Str], number: Int) {
  keyword = line.first() else return
  if @declared.accepts(keyword) {
    if not @steps.is_empty() {
      fail mistake("'{keyword}' has to come before the first step")
    }

    @declared.add_line(line)
    if @declared.bar is some(bar) { @pieces[bar.name] = plan.bar }
    return
  }

  if not @is_reachable and keyword is not "else" | "end" {
    fail mistake("this line is never reached, since every branch has stopped")
  }

  match line {
    ["cut", size, "mm", "from", parent_name, "as", ..] => {
      length = words.positive_length(size)
      parent = @piece(parent_name)
      for name in words.names(line[6..]) { @add_cut(number, parent, name, length) }
    }
    ["cut", "enough", "from", parent_name, "as", ..] => {
      @add_blanks(number, parent_name, line[5..], :enough)
    }
    ["cut", "at", "least", size, "mm", "from", parent_name, "as", ..] => {
      @add_blanks(number, parent_name, line[8..], :at_least(words.positive_length(size)))
    }
    ["cut", "enough", ..] => fail mistake("expected 'cut enough from PIECE as NAME, ...'")
    ["cut", "at", "least", ..] =>
      fail mistake("expected 'cut at least LENGTH mm from PIECE as NAME, ...'")
    ["cut", ..] => fail mistake("expected 'cut LENGTH mm from PIECE as NAME, ...'")
    ["apply", treatment, "to", ..] => {
      [name] = @declared.treatments_in([treatment]) else fail mistake("expected one treatment")
      for piece in @piece_list(line[3..]) { @add(number, :use(piece, :treat(name))) }
    }
    ["apply", ..] => fail mistake("expected 'apply TREATMENT to PIECE, ...'")
    ["run", name, "on", ..] => {
      method = @declared.method(name)
      for piece in @piece_list(line[3..]) { @add(number, :use(piece, :run(method))) }
    }
    ["run", ..] => fail mistake("expected 'run TEST on PIECE, ...'")
    ["if", "failed"] => @open_if(number)
    ["if", ..] => fail mistake("expected 'if failed'")
    ["else"] => @start_else(number)
    ["end"] => @close_if(number)
    ["stop"] => {
      @add(number, :stop)
      @is_reachable = false
    }
    ["else" | "end" | "stop", ..] => fail mistake("'{keyword}' has to be alone on its line")
    else => fail mistake("'{keyword}' isn't a step: expected 'cut', 'apply', 'run', 'if' or 'stop'")
  }
}

fn Parser.add(edit self, line: Int, take action: Action) {
  proved require if action is :use(piece, work) { piece < @pieces.size and work is not :cut(_, _) }

  @steps.push(Step { line, action })
}

fn Parser.piece(self, name: Str) -> PieceId {
  @pieces.get(name) else fail mistake("'{name}' is neither the bar nor a piece that's cut above")
}

fn Parser.piece_list(self, list: [Str]) -> List<PieceId> {
  claim if succeeds {
    every piece in result { piece < @pieces.size }
  }

  var seen = Set<PieceId>()
  for name in words.names(list) {
    piece = @piece(name)
    if seen.has(piece) { fail mistake("'{name}' is listed twice") }
    seen.add(piece)
  }

  seen.keys()
}

fn Parser.add_cut(edit self, line: Int, parent: PieceId, name: Str, length: PositiveLength) {
  proved require parent < @pieces.size

  if words.is_range(name) {
    fail mistake(
      "'{name}' looks like a range: write out each name, with commas between them, "
        + "or if it's one piece, join its parts with '_'"
    )
  }

  if @pieces.has(name) { fail mistake("there is already a piece named '{name}'") }
  id = @pieces.size
  @pieces[name] = id
  @steps.push(Step { line, action: :use(parent, :cut(id, length)) })
}

fn Parser.add_blanks(edit self, line: Int, parent_name: Str, list: [Str], blank: Blank) {
  parent = @piece(parent_name)
  for name in words.names(list) {
    @add_cut(line, parent, name, blank.minimum())
    @blanks[@piece(name)] = blank
  }
}

fn Parser.open_if(edit self, line: Int) {
  some(Step { line: test_line, action: :use(_, :run(_)) }) =
    @steps.last() else fail mistake("'if failed' has to come straight after a 'run' line")
  @open_ifs.push(OpenIf { line })
  @add(line, :if_failed(test_line))
}

fn Parser.start_else(edit self, line: Int) {
  edit open = @open_ifs.last() else fail mistake("this 'else' has no 'if failed'")
  if open.has_else { fail mistake("this 'if failed' already has an 'else'") }
  open.has_else = true
  open.failure_goes_on = @is_reachable
  @is_reachable = true
  @add(line, :otherwise)
}

fn Parser.close_if(edit self, line: Int) {
  innermost = @open_ifs.last() else fail mistake("this 'end' has no 'if failed'")
  if not innermost.has_else { @start_else(line) }

  open = @open_ifs.pop() else panic("it was there just above")
  @is_reachable = @is_reachable or open.failure_goes_on
  @add(line, :end)
}

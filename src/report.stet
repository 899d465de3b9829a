// Puts the findings into words.
import unicode
import ./blanks { Explained }
import ./cases { Trouble }
import ./checker { Problem }
import ./cutting { Bench }
import ./findings { CuttingList, Findings }
import ./length { Length, Mm, show }
import ./piece { History }
import ./plan { Outcome, PieceId, Plan }

pub type Reporter { names: [Text], test_at: Map<Int, Text>, cut_line: Map<PieceId, Int> }

pub fn Reporter.new(of: Plan) -> Reporter {
  var test_at = Map<Int, Text>(), cut_line = Map<PieceId, Int>()
  for step in of.steps {
    if step.action is :use(_, :run(method)) { test_at[step.line] = method.name }
    if step.action is :use(_, :cut(piece, _)) { cut_line[piece] = step.line }
  }

  Reporter { names: of.names, test_at, cut_line }
}

// All that goes to standard output. Its sections have an empty line between them.
pub fn Reporter.report(self, found: Findings, list: CuttingList?) -> Text {
  var text = @problems(found.problems)
  add_section(edit text, @summary(found))
  match list {
    none => {}
    some(:worst(bench)) => {
      add_section(edit text, @table_of_cuts(bench))
      add_section(edit text, @closing_line(bench))
    }
    some(:named(failures, bench)) => {
      add_section(edit text, @list_heading(failures, bench) + @table_of_cuts(bench))
      add_section(edit text, @closing_line(bench))
      add_section(edit text, @branch_problems(bench))
    }
  }

  text
}

// A section with nothing to say is left out.
fn add_section(edit text: Text, section: Str) {
  if not text.is_empty() and not section.is_empty() { text.add("\n") }
  text.add(section)
}

fn Reporter.problems(self, problems: [Problem]) -> Text {
  problems.map(problem => @problem(problem)).join("")
}

pub fn Reporter.problem(self, problem: Problem) -> Text {
  name = @names[problem.piece]
  attempt = match problem.work {
    :cut(new_piece, _) => "cut {@names[new_piece]} from {name}"
    :treat(treatment) => "apply {treatment} to {name}"
    :run(method) => "run {method.name} on {name}"
  }

  branch = if problem.route.is_empty() { "" } else { "  when {@route(problem.route)}\n" }
  "line {problem.line}: can't {attempt}: {@reason(problem.piece, problem.trouble)}\n{branch}"
}

fn Reporter.reason(self, piece: PieceId, trouble: Trouble) -> Text {
  :unfit(fault) = trouble else return "it is cut at line {@cut_line[piece]}, which is skipped"
  match fault {
    :spent(:destroyed(line)) => "it was {@destroyed_at(line)}"
    :spent(:used_up(line)) => "the last of it was used at line {line}"
    :spent(:ran_out(line)) => "it already ran out at line {line}"
    :too_short(has, needs) => "it is {show(has)} long, and has to be at least {show(needs)}"
    :too_long(has, limit) => "it is {show(has)} long, and has to be at most {show(limit)}"
    :wrong_condition(has, needs) => {
      "it is {condition(has)}, and has to be {needs.map(need => condition(need)).join(", or ")}"
    }
  }
}

fn Reporter.destroyed_at(self, line: Int) -> Text { "destroyed by {@test_at[line]} at line {line}" }

fn Reporter.route(self, route: [Outcome]) -> Text {
  outcomes = route.map(outcome => {
    verb = if outcome.failed { "fails" } else { "passes" }
    "{@test_at[outcome.test_line]} {verb} at line {outcome.test_line}"
  })

  outcomes.join(", and ")
}

fn Reporter.summary(self, found: Findings) -> Text {
  verdict(found.problems.size)
    + shortest_bar(found.shortest_bar, found.given_bar)
    + @worst_branch(found.worst.failures())
    + found.blanks.map(blank => @blank(blank)).join("")
}

fn verdict(problem_count: Size) -> Text {
  if problem_count == 0 { return "The plan works on every branch.\n" }
  "The plan has {problem_count.with_noun("problem", "problems")}.\n"
}

fn shortest_bar(shortest: Length, given: Length?) -> Text {
  margin = match given {
    none => ""
    some(bar) if bar < shortest => " The {show(bar)} bar is {show(shortest - bar)} too short."
    some(bar) => " The {show(bar)} bar has {show(bar - shortest)} to spare."
  }

  "Shortest bar: {show(shortest)}.{margin}\n"
}

fn Reporter.worst_branch(self, failures: [Outcome]) -> Text {
  if failures.is_empty() { return "Worst branch: every test passes.\n" }
  "Worst branch: {@route(failures)}. Any other test passes.\n"
}

fn Reporter.blank(self, blank: Explained) -> Text {
  reason = match blank.reason {
    :minimum => "its stated minimum"
    :needed(failures) if failures.is_empty() => "needed when every later test passes"
    :needed(failures) => "needed when {@route(failures)}"
  }

  "Blank {@names[blank.piece]} at line {blank.line}: {show(blank.length)}, {reason}.\n"
}

// Says which branch a named list is for, and whether any of its cuts are missing.
fn Reporter.list_heading(self, failures: [Outcome], bench: Bench) -> Text {
  results = if failures.is_empty() { "every test passes" } else { @route(failures) }
  var text = "Cutting list when {results}:\n"

  left_out = bench.left_out().size
  total = bench.rows.size + left_out
  if total == 0 { text.add("No cuts.\n") }
  if left_out > 0 {
    text.add("Incomplete. Cuts left out: {left_out} of {total}.\n")
  }

  text
}

fn Reporter.table_of_cuts(self, bench: Bench) -> Text {
  if bench.rows.is_empty() { return "" }

  var rows: List<List<Text>> = [["Line", "Piece", "From", "Length", "Saw", "Left", "Condition"]]
  for row in bench.rows {
    rows.push([
      "{row.line}",
      @names[row.id],
      @names[row.parent],
      show(row.piece.length),
      show(row.saw_loss),
      show(row.left),
      condition(row.piece.history),
    ])
  }

  unicode.format_table(rows, [:right, :left, :left, :right, :right, :right, :left])
}

// Accounts for the whole bar. A list with no table has no closing line either.
fn Reporter.closing_line(self, bench: Bench) -> Text {
  if bench.rows.is_empty() { return "" }

  rest = bench.rest_of_bar()
  fate = if rest.spent is some(:destroyed(line)) { @destroyed_at(line) } else { "left of the bar" }
  "{show(bench.bar_length)} = {show(bench.length_in_pieces())} in pieces"
    + " + {show(bench.saw_loss)} lost to the saw + {show(rest.length)} {fate}\n"
}

fn Reporter.branch_problems(self, bench: Bench) -> Text {
  if bench.problems.is_empty() { return "" }
  "Problems on this branch:\n{@problems(bench.problems)}"
}

// The warning for standard error, if the list is incomplete.
pub fn Reporter.cuts_left_out(self, bench: Bench) -> Text? {
  cuts = bench.left_out()
  piece = try cuts.first()
  "the list leaves out {cuts.size.with_noun("cut", "cuts")} that can't be made on this branch, "
    + "starting with {@names[piece]} at line {@cut_line[piece]}"
}

fn condition(history: History) -> Text {
  if history.is_empty() { "untreated" } else { history.join(" then ") }
}

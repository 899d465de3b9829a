// Puts the findings into words.
import unicode
import ./blanks { Explained }
import ./cases { Trouble }
import ./checker { Problem }
import ./cutting { Bench }
import ./length { Length, Mm, show }
import ./piece { History }
import ./plan { Outcome, PieceId, Plan }

pub type Reporter { names: [Text], test_at: Map<Int, Text>, cut_line: Map<PieceId, Int> }

pub fn Reporter.new(of: Plan) -> Reporter {
  var test_at = Map<Int, Text>(), cut_line = Map<PieceId, Int>()
  for step in of.steps {
    if step.action is :use(_, :run(method)) { test_at[step.line] = method.name }
    if step.action is :use(_, :cut(piece, _)) { cut_line[piece] = step.line }
  }

  Reporter { names: of.names, test_at, cut_line }
}

pub fn Reporter.problem(self, problem: Problem) -> Text {
  name = @names[problem.piece]
  attempt = match problem.work {
    :cut(new_piece, _) => "cut {@names[new_piece]} from {name}"
    :treat(treatment) => "apply {treatment} to {name}"
    :run(method) => "run {method.name} on {name}"
  }

  branch = if problem.route.is_empty() { "" } else { "  when {@route(problem.route)}\n" }
  "line {problem.line}: can't {attempt}: {@reason(problem.piece, problem.trouble)}\n{branch}"
}

fn Reporter.reason(self, piece: PieceId, trouble: Trouble) -> Text {
  :unfit(fault) = trouble else return "it is cut at line {@cut_line[piece]}, which is skipped"
  match fault {
    :spent(:destroyed(line)) => "it was {@destroyed_at(line)}"
    :spent(:used_up(line)) => "the last of it was used at line {line}"
    :spent(:ran_out(line)) => "it already ran out at line {line}"
    :too_short(has, needs) => "it is {show(has)} long, and has to be at least {show(needs)}"
    :too_long(has, limit) => "it is {show(has)} long, and has to be at most {show(limit)}"
    :wrong_condition(has, needs) => {
      "it is {condition(has)}, and has to be {needs.map(need => condition(need)).join(", or ")}"
    }
  }
}

fn Reporter.destroyed_at(self, line: Int) -> Text { "destroyed by {@test_at[line]} at line {line}" }

fn Reporter.route(self, route: [Outcome]) -> Text {
  outcomes = route.map(outcome => {
    verb = if outcome.failed { "fails" } else { "passes" }
    "{@test_at[outcome.test_line]} {verb} at line {outcome.test_line}"
  })

  outcomes.join(", and ")
}

pub fn Reporter.worst_branch(self, failures: [Outcome]) -> Text {
  if failures.is_empty() { return "Worst branch: every test passes.\n" }
  "Worst branch: {@route(failures)}. Any other test passes.\n"
}

pub fn Reporter.blank(self, blank: Explained) -> Text {
  reason = match blank.reason {
    :minimum => "its stated minimum"
    :needed(failures) if failures.is_empty() => "needed when every later test passes"
    :needed(failures) => "needed when {@route(failures)}"
  }

  "Blank {@names[blank.piece]} at line {blank.line}: {show(blank.length)}, {reason}.\n"
}

pub fn Reporter.cutting_list_when(self, failures: [Outcome], bench: Bench) -> Text {
  results = if failures.is_empty() { "every test passes" } else { @route(failures) }
  var text = "Cutting list when {results}:\n"

  left_out = bench.left_out().size
  total = bench.rows.size + left_out
  if total == 0 { text.add("No cuts.\n") }
  if left_out > 0 {
    text.add("Incomplete. Cuts left out: {left_out} of {total}.\n")
  }

  if not bench.rows.is_empty() { text.add(@cutting_list(bench)) }

  if not bench.problems.is_empty() { text.add("\nProblems on this branch:\n") }
  for problem in bench.problems { text.add(@problem(problem)) }
  text
}

pub fn Reporter.cutting_list(self, bench: Bench) -> Text {
  var rows: List<List<Text>> = [["Line", "Piece", "From", "Length", "Saw", "Left", "Condition"]]
  for row in bench.rows {
    rows.push([
      "{row.line}",
      @names[row.id],
      @names[row.parent],
      show(row.piece.length),
      show(row.saw_loss),
      show(row.left),
      condition(row.piece.history),
    ])
  }

  cuts = unicode.format_table(rows, [:right, :left, :left, :right, :right, :right, :left])
  in_pieces = bench.length_in_pieces()
  rest = bench.rest_of_bar()
  fate = if rest.spent is some(:destroyed(line)) { @destroyed_at(line) } else { "left of the bar" }
  "{cuts}\n{show(bench.bar_length)} = {show(in_pieces)} in pieces + {show(bench.saw_loss)} lost to the saw"
    + " + {show(rest.length)} {fate}\n"
}

// The warning for standard error, if the list is incomplete.
pub fn Reporter.cuts_left_out(self, bench: Bench) -> Text? {
  cuts = bench.left_out()
  piece = try cuts.first()
  "the list leaves out {cuts.size.with_noun("cut", "cuts")} that can't be made on this branch, "
    + "starting with {@names[piece]} at line {@cut_line[piece]}"
}

fn condition(history: History) -> Text {
  if history.is_empty() { "untreated" } else { history.join(" then ") }
}

// `given` is the length of the bar that was checked, if that wasn't the shortest.
pub fn summary(problem_count: Size, shortest: Length, given: Length?) -> Text {
  verdict = if problem_count == 0 {
    "The plan works on every branch."
  } else {
    "The plan has {problem_count.with_noun("problem", "problems")}."
  }

  margin = match given {
    none => ""
    some(bar) if bar < shortest => " The {show(bar)} bar is {show(shortest - bar)} too short."
    some(bar) => " The {show(bar)} bar has {show(bar - shortest)} to spare."
  }

  "{verdict}\nShortest bar: {show(shortest)}.{margin}\n"
}

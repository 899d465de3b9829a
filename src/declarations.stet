// The top of a plan, which declares the saw, the bar, the treatments and the tests.
import ./length { Length, PositiveLength }
import ./piece { Conditions, Effect, History, Method }
import ./words { mistake }

pub data Bar { name: Text, length: PositiveLength? }

pub type Declarations {
  pub readonly saw: Length? = none,
  pub readonly bar: Bar? = none,
  treatments: Set<Text> = Set(),
  methods: Map<Text, Frozen<Method>> = Map(),
  draft: Draft? = none,
}

// A test whose `end` hasn't been read yet. Nothing has a default, since a test that was harmless
// or took any piece by an oversight would let a bad plan pass.
type Draft {
  name: Text,
  lengths: (PositiveLength, PositiveLength?)? = none,
  conditions: Conditions? = none,
  effect: Effect? = none,
}

pub fn Declarations.new() -> Declarations { Declarations {} }

pub fn Declarations.unfinished_test(self) -> Str? { @draft?.name }

pub fn Declarations.accepts(self, keyword: Str) -> Bool {
  @draft is not none or keyword is "saw" | "bar" | "treatments" | "test"
}

pub fn Declarations.method(self, name: Str) -> Frozen<Method> {
  @methods.get(name) else fail mistake("no test is named '{name}'")
}

pub fn Declarations.treatments_in(self, list: [Str]) -> History {
  names = words.names(list)
  if names.first_where(name => not @treatments.has(name)) is some(unknown) {
    fail mistake("'{unknown}' isn't listed in a 'treatments' line above")
  }

  names
}

// A bar with no length is checked at its shortest, so `bar heat # 4471 150 mm` could pass though
// 150 mm is too short.
pub fn refuse_hidden_bar_length(line: [Str], comment: Str) {
  if line is ["bar", _] and comment.chars.any(c => c.is_digit()) {
    fail mistake(
      "this comment has a digit, so it may hide the bar's length: "
        + "write 'bar NAME LENGTH mm' before the '#', or put the comment on a line of its own"
    )
  }
}

pub fn Declarations.add_line(edit self, line: [Str]) {
  if @draft.take() is some(draft) { return @add_to_test(draft, line) }

  match line {
    ["saw", width, "mm"] => set_once(edit @saw, words.length_or_zero(width), "the saw")
    ["saw", ..] => fail mistake("expected 'saw WIDTH mm'")
    ["bar", name] => set_once(edit @bar, Bar { name: words.name(name), length: none }, "the bar")
    ["bar", name, size, "mm"] => {
      bar = Bar { name: words.name(name), length: words.positive_length(size) }
      set_once(edit @bar, bar, "the bar")
    }
    ["bar", ..] => fail mistake("expected 'bar NAME' or 'bar NAME LENGTH mm'")
    ["treatments", ..] => for name in words.names(line[1..]) {
      if name is "any" | "untreated" { fail mistake("'{name}' can't be a treatment's name") }
      @treatments.add(name)
    }
    ["test", name] => {
      if @methods.has(name) { fail mistake("there is already a test named '{name}'") }
      @draft = Draft { name: words.name(name) }
    }
    else => fail mistake("expected 'test NAME'")
  }
}

fn Declarations.add_to_test(edit self, take draft: Draft, line: [Str]) {
  effect = "what this test does to its piece"
  match line {
    ["end"] => {
      @methods[draft.name] = Frozen.of(draft.finish())
      return
    }
    ["length", ..] => set_once(edit draft.lengths, read_lengths(line[1..]), "this test's length")
    ["condition", "any"] => set_once(edit draft.conditions, :unrestricted, "this test's condition")
    ["condition", "untreated"] => draft.allow([])
    ["condition", ..] => draft.allow(@treatments_in(line[1..]))
    ["destroys"] => set_once(edit draft.effect, :destroys, effect)
    ["harmless"] => set_once(edit draft.effect, :leaves([]), effect)
    ["leaves", ..] => set_once(edit draft.effect, :leaves(@treatments_in(line[1..])), effect)
    else => fail mistake(
      "in a test, expected 'length', 'condition', 'destroys', 'leaves', 'harmless' or 'end'"
    )
  }

  @draft = draft
}

fn set_once<T>(edit slot: T?, take value: T, what: Str) {
  if slot is not none { fail mistake("{what} is already given") }
  slot = value
}

fn read_lengths(line: [Str]) -> (PositiveLength, PositiveLength?) {
  match line {
    [exact, "mm"] => (words.positive_length(exact), words.positive_length(exact))
    ["at", "least", low, "mm"] => (words.positive_length(low), none)
    [low, "to", high, "mm"] => {
      shortest = words.positive_length(low)
      longest = words.positive_length(high)
      if shortest > longest { fail mistake("the shorter length has to come first") }
      (shortest, longest)
    }
    else => fail mistake("expected 'length N mm', 'length N to N mm' or 'length at least N mm'")
  }
}

fn Draft.allow(edit self, take history: History) {
  @conditions = match @conditions {
    none => :one_of([history])
    some(:one_of(others)) => :one_of(others + [history])
    some(:unrestricted) => fail mistake("this test already takes any condition")
  }
}

fn Draft.finish(self) -> Method {
  (shortest, longest) = @lengths else fail mistake("test {@name} needs a 'length' line")
  conditions = @conditions else fail mistake("test {@name} needs a 'condition' line")
  effect = @effect else fail mistake("test {@name} needs 'destroys', 'leaves' or 'harmless'")
  Method { name: @name, shortest, longest, conditions, effect }
}

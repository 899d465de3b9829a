// Lets a test write a plan on one line.

const declarations = """
  treatments aged, bent, quenched, tempered
  test pull;  length 100 mm;          condition untreated;          destroys;    end
  test bend;  length 100 to 150 mm;   condition untreated;          leaves bent; end
  test notch; length 55 mm;           condition quenched, tempered; destroys;    end
  test scan;  length at least 20 mm;  condition any;                harmless;    end
  """

// Returns a plan with a 3 mm saw, a bar named b, and these steps, which have semicolons between
// them. The steps start at line 101.
pub fn sample(steps: Str) -> Text {
  top = "saw 3 mm\nbar b\n{declarations}".replace(";", "\n")
  top + "\n".repeat(100 - top.count("\n")) + steps.replace(";", "\n")
}

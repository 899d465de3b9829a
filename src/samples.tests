// Plans, and parts of plans, that tests share.

pub const acceptance: [u8] = embed "../examples/acceptance.plan"
pub const with_blanks: [u8] = embed "../examples/blanks.plan"
pub const mistakes: [u8] = embed "../examples/mistakes.plan"

const declarations = """
  treatments aged, bent, quenched, tempered
  test pull;  length 100 mm;          condition untreated;          destroys;    end
  test bend;  length 100 to 150 mm;   condition untreated;          leaves bent; end
  test notch; length 55 mm;           condition quenched, tempered; destroys;    end
  test scan;  length at least 20 mm;  condition any;                harmless;    end
  """

// Returns a plan with a 3 mm saw, a bar named b, and these steps, which have semicolons between
// them. The steps start at line 101.
pub fn sample(steps: Str) -> Text {
  top = "saw 3 mm\nbar b\n{declarations}".replace(";", "\n")
  top + "\n".repeat(100 - top.count("\n")) + steps.replace(";", "\n")
}

// Steps for `sample`.
pub const retest = "cut 100 mm from b as x; run pull on x; if failed; cut 100 mm from b as y; end"

// A test for a plan that has its own declarations.
pub const test_t = "test t; length at least 100 mm; condition any; destroys; end"

// A whole plan, with one blank that holds two retests.
pub const coupon_plan = """
  saw 3 mm
  bar sample
  treatments normalized
  test tensile; length 250 mm; condition normalized; destroys; end
  test charpy; length 55 mm; condition normalized; destroys; end
  cut enough from sample as coupon
  apply normalized to coupon
  cut 250 mm from coupon as t1
  run tensile on t1
  if failed
    cut 250 mm from coupon as t2, t3
    run tensile on t2, t3
    if failed
      stop
    end
  end
  cut 55 mm from coupon as c1, c2, c3
  run charpy on c1, c2, c3
  if failed
    cut 55 mm from coupon as c4, c5, c6
    run charpy on c4, c5, c6
  end
  """

// The plans in examples/.
import server/scenarios { CommandResult, run_command, write_file }
import ../samples { acceptance, mistakes, with_blanks }
import ./tool { with_tool }

const readme: [u8] = embed "../../README.md"
const first_plan: [u8] = embed "../../examples/retest.plan"

// Whether README.md has this text as an indented block.
fn is_in_readme(text: Str) -> Bool {
  block = text.lines().map(line => if line.is_empty() { "\n" } else { "    {line}\n" })
  readme.contains("\n\n{block.join("")}\n")
}

test "the first plan in README.md runs as shown" with scenarios {
  expect is_in_readme(first_plan.utf8_lossy())
  with_tool(() => {
    write_file("plan", first_plan)
    expect is_in_readme(run_command("plan").stdout)
    expect is_in_readme(run_command("plan --bar 300").stdout)

    (_, list) = run_command("plan --bar 300 --failed 11").stdout.cut_text("test passes.\n\n")
    expect list is some(text) and is_in_readme(text)
  })
}

test "the examples" with scenarios {
  with_tool(() => {
    write_file("acceptance", acceptance)
    write_file("mistakes", mistakes)
    expect run_command("acceptance --bar 867").exit_code == 0
    expect run_command("acceptance --bar 866.999").stdout.starts_with("line 54: can't cut t3")
    expect run_command("mistakes").stdout
      .contains("The plan has 3 problems.\nShortest bar: 489 mm.")
  })
}

test "the example with blanks" with scenarios {
  expected = """
    The plan works on every branch.
    Shortest bar: 1407 mm. The 1500 mm bar has 93 mm to spare.
    Worst branch: every test passes.
    Blank spare at line 18: 300 mm, its stated minimum.
    Blank coupon at line 19: 1104 mm, needed when tensile fails at line 23.
    Blank strip at line 29: 345 mm, needed when charpy fails at line 32.
    """
  with_tool(() => {
    write_file("blanks", with_blanks)
    expect run_command("blanks").stdout.starts_with(expected)
  })
}

test "the cutting list follows pieces that are cut from pieces, and each one's condition"
    with scenarios {
  expected = """
    The plan works on every branch.
    Shortest bar: 867 mm. The 900 mm bar has 33 mm to spare.
    Worst branch: charpy fails at line 44, and tensile fails at line 51. Any other test passes.

    Line  Piece  From    Length   Saw    Left  Condition
      31  b1     sample  150 mm  3 mm  747 mm  untreated
      42  blank  sample  171 mm  3 mm  573 mm  quenched then tempered
      43  c1     blank    55 mm  3 mm  113 mm  quenched then tempered
      43  c2     blank    55 mm  3 mm   55 mm  quenched then tempered
      43  c3     blank    55 mm  0 mm    0 mm  quenched then tempered
      46  c4     sample   55 mm  3 mm  515 mm  quenched then tempered
      46  c5     sample   55 mm  3 mm  457 mm  quenched then tempered
      46  c6     sample   55 mm  3 mm  399 mm  quenched then tempered
      50  t1     sample  120 mm  3 mm  276 mm  quenched then tempered
      54  t2     sample  120 mm  3 mm  153 mm  quenched then tempered then tempered
      54  t3     sample  120 mm  3 mm   30 mm  quenched then tempered then tempered

    900 mm = 840 mm in pieces + 30 mm lost to the saw + 30 mm left of the bar

    """
  with_tool(() => {
    write_file("acceptance", acceptance)
    expect run_command("acceptance") == CommandResult { stdout: expected }
  })
}

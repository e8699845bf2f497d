import server/scenarios { CommandResult, run_command }

// A full circle whose quadrants are alike, to within half a percent.
const oval = """
  IESNA:LM-63-2002
  [MANUFAC] Example
  TILT=NONE
  1 -1 2 4 5 1 2 0.1 0.1
  0 1.0 1.0 12 0 20 40 90 0 90
  180 270 360 200 100 0 0 200 200 200 0 200
  100.5 0 0 200 200 200 0 200 100 0 0
  """

const oval_report = """
  oval.ies
    symmetry             none
    vertical angles      4
    horizontal angles    5
    brightness values    20
    peak                 400.0 cd
    total light          842.1 lm
    beam width 0-180     40.1 deg
    beam width 90-270    130.0 deg
    field width 0-180    72.0 deg
    field width 90-270   170.0 deg

  """

const short_complaint = """
  iesnorm: short.ies: the declared counts don't match the data
    It declares 4 vertical x 5 horizontal angles, which need 20 brightness values.
    With the angles that makes 29 numbers, but it has 28.
    If the counts are right, it has 1 value too few by its end on line 7.

  """

fn with_tool(scene: fn()) {
  scenarios.run(
    main,
    autostart: false,
    files: [("oval.ies", oval), ("short.ies", oval.trim_suffix(" 0"))],
    scene,
  )
}

test "check reports on a file, or on standard input" with scenarios {
  with_tool(() => {
    expect run_command("check oval.ies") == CommandResult { stdout: oval_report }
    expect run_command("check -", input: oval).stdout
      == oval_report.replace("oval.ies", "standard input")
  })
}

test "check explains a bad file, and carries on" with scenarios {
  with_tool(() => {
    expect run_command("check short.ies oval.ies")
      == CommandResult { exit_code: 1, stdout: oval_report, stderr: short_complaint }
    expect run_command("check x")
      == CommandResult { exit_code: 2, stderr: "iesnorm: x: no such file or folder\n" }
    expect run_command("check").exit_code == 2
  })
}

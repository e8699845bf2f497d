// For the tests that run whole commands: a simulated machine, and files to give it.
import server/scenarios
import ./main

// Runs the scene on a machine that has the program and these files.
pub fn with_tool(files: [(Str, [u8])] = [], scene: fn()) {
  scenarios.run(main.main, autostart: false, files: files, scene)
}

// Returns an IES file. `counts` is the vertical and the horizontal count, as in "3 1", and `lines`
// has the angles and the values.
pub fn lamp(
  counts: Str,
  lines: [Str],
  tilt: Str = "NONE",
  multiplier: Str = "1",
  keywords: Str = "",
) -> Text {
  "IESNA:LM-63-2002\n{keywords}TILT={tilt}\n1 -1 {multiplier} {counts} 1 2 0 0 0\n1 1 12\n"
    + "{lines.join("\n")}\n"
}

pub fn with_crlf(text: Str) -> Text { text.replace("\n", "\r\n") }

pub const tilt_table = "1\n3\n0 45 90\n1.0 .95 0.90\n"

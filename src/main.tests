// The helpers for the tests in end_to_end/, which run the real main on a simulated machine. Each
// file there has one subject, which its first line names.
import server/scenarios { CommandResult, run_command, write_file }

pub fn with_tool(scene: fn()) { scenarios.run(main, autostart: false, scene) }

pub fn refusal(message: Str) -> CommandResult {
  CommandResult { exit_code: 2, stderr: "brakebench: {message}\n" }
}

// Runs the command with a terms file that holds `listed`.
pub fn run_under(listed: Str, command: Str, input: Str = "") -> CommandResult {
  write_file("terms.txt", listed)
  run_command("{command} --terms terms.txt", input: input)
}

pub const clean_log = """
  # Reads a part number.
  (0.000) can0 7E0#0322F187CCCCCCCC
  (0.001) can0 123#FFFF
  (0.010) can0 7E8#100A62F187414243
  (0.011) can0 7E0#300000CCCCCCCCCC
  (0.012) can0 7E8#2144454647AAAAAA
  """

// One identifier's terms, for a test to draw.
pub table Demand | line: Str {
  prompt         | "delay=500us"
  patient        | "delay=100ms waits=1"
  never_waits    | "waits=0 padding=00"
  small_blocks   | "block=0..8"
  short_gaps     | "padding=AA gap=0..10ms"
  padded         | "padding=55"
}

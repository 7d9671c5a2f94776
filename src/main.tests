// Runs the real main on a simulated machine, for the tests in scenes/, which share these helpers.
import server/scenarios { CommandResult, run_command }

pub const header = "time,foot,strength\n"

pub const short_log = "{header}10.000,L,12\n10.251,R,100\n10.251,L,7\n10.253,R,992\n"

// The machine has two logs, in the files "log" and "other".
pub fn with_tool(scene: fn()) {
  scenarios.run(main, autostart: false, files: [("log", short_log), ("other", "5,R,1\n")], scene)
}

pub fn expect_packs(arguments: Str, input: [u8] = []) {
  result = run_command("pack {arguments}", input)
  expect result.exit_code == 0 and result.stderr == ""
}

pub fn added(summary: Str) -> CommandResult { CommandResult { stdout: "added {summary}\n" } }

pub fn failure(exit_code: u8, message: Str) -> CommandResult {
  CommandResult { exit_code, stderr: "tapnote: {message}\n" }
}

pub fn cut_short(line_number: Int) -> CommandResult {
  failure(1, "line {line_number}: it has no newline, so the log may be cut short")
}

pub const no_strikes = failure(1, "the log has no strikes")

pub fn bad_overlap(end: Str) -> CommandResult {
  failure(1, "the log's overlap doesn't match the notebook's last strikes, which end at {end}")
}

pub const backward_days = failure(2, "--from is after --to (see --help)")

const saved_notebooks = embed "../test/saved/"

pub fn saved_bytes(name: Str) -> List<u8> {
  file = saved_notebooks.first_where(file => file.0 == "{name}.tap") else panic("it's embedded")
  file.1
}

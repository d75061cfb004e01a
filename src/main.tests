// Helpers for the tests in end_to_end/, which run the real main on a simulated machine.
import exec { Script, ScriptStep }
import server/scenarios { CommandResult, run_command, start_command }

with scenarios

pub fn with_tool(scene: fn()) { scenarios.run(main, autostart: false, scene) }

pub fn replay_log(options: Str, log: Str) -> CommandResult {
  run_command("{options} replay -", input: log)
}

// Installs the program that `run_solver` and `start_solver` have giveup run.
pub fn fake_solver(steps: List<ScriptStep>, code: Int = 0) {
  Exec.register("solver", Script { steps, code })
}

// Only SIGKILL ends this one early.
pub fn fake_deaf_solver(steps: List<ScriptStep>) {
  Exec.register("solver", Script { steps, ignores_signals: true })
}

pub fn run_solver(options: Str = "") -> CommandResult { run_command(command_line(options)) }

pub fn start_solver(options: Str = "") -> scenarios.HostProcess {
  start_command(command_line(options))
}

fn command_line(options: Str) -> Text { "-r force=1e-3 {options} run solver -n 2 --deck 'hinge 7'" }

pub const settling = "step 1\niteration 1 force 1\niteration 2 force 0\n"

pub fn diverging() -> Text {
  var output = "{settling}step 2\n"
  for n in 1..=11 { output += "iteration {n} force 1e{n}\n" }
  output
}

// Returns the report's lines above its table of figures.
pub fn summary(result: CommandResult) -> List<Str> { result.stderr.cut_text("\n\n").0.lines() }

pub fn headline(result: CommandResult) -> Text { summary(result)[0] }
pub fn last_settled_line(result: CommandResult) -> Text { summary(result)[1] }

// Returns the rest of the summary, after those two lines.
pub fn remarks(result: CommandResult) -> Text { summary(result)[2..].join("\n") }

// The command line. The comments in `Options` are its help.
import cli
import unix
import ./escalation { Graces }
import ./figure { Target }
import ./headings { Names }
import ./iterations { Grouping }
import ./labels { Labels }
import ./monitor { Residual, Rules }
import ./supervisor { Plan }
import ./tables { Table }
import ./trend { Window }
import ./watcher { Watcher }

// Watches a solver's residuals, and gives up on a run that isn't going to settle.
pub data Options {
  required: List<(Text, Target)>,  // a residual that has to meet its target
  optional: List<(Text, Target)>,  // one that doesn't have to
  ceilings: List<(Text, Limit)>,  // give up if that residual rises above LIMIT after an opening
  iterations: Positive = 50,  // the allowance for each load step
  step_iterations: Int?,  // its overall allowance, across retries (default: 5 times --iterations)
  step_time: Wait?,  // an allowance of time for each load step, such as 10m
  opening: Positive = 3,  // how many iterations to ignore at the start of a step
  window: Window?,  // readings in a trend (default: a tenth of the allowance, from 8 to 1000)
  step_label: Text = "step",  // the words before a load step's number
  iteration_label: Text = "iteration",  // the words before an iteration's number
  line_per_iteration: Bool,  // take each line that has a figure as an iteration
  table: Bool,  // read iterations and figures only from the rows of a table
  columns: List<Text>,  // a column of several words that isn't watched, such as "CPU time"
  save_signal: SaveSignal?,  // the signal that asks the solver to save and stop (default: usr1)
  save_file: cli.File?,  // ask by creating this file instead
  save_grace: Wait = 60s,  // how long it then has, before SIGTERM
  term_grace: Wait = 10s,  // how long it has after that, before SIGKILL
  command: Subcommand,
}
  where not required.is_empty(), "--residual is needed",
    opening < iterations, "--opening has to be below --iterations",
    (step_iterations else iterations) >= iterations,
    "--step-iterations can't be below --iterations",
    not (table and line_per_iteration), "--table and --line-per-iteration can't both be used",
    table or columns.is_empty(), "--column needs --table",
    save_signal is none or save_file is none, "--save-signal and --save-file can't both be used"

pub Options is cli.Cli {
  required as "-r --residual NAME=TARGET"
  optional as "--optional NAME=TARGET"
  ceilings as "--ceiling NAME=LIMIT"
  iterations as "-n --iterations N"
  step_iterations as "--step-iterations N"
  step_label as "--step-label WORDS"
  iteration_label as "--iteration-label WORDS"
  columns as "--column WORDS"
  save_signal as "--save-signal"
  command as "COMMAND"
}

pub type Subcommand =
  | run(program: cli.Setting, arguments: cli.Rest)  // run a solver, and stop it if it's hopeless
  | replay(log: cli.FileOrDash)                     // judge the saved output of an earlier run

table SaveSignal | kind: unix.SignalKind {
  usr1           | :usr1
  usr2           | :usr2
  int            | :int
  term           | :term
  hup            | :hup
  quit           | :quit
  xcpu           | :xcpu
}

type Wait = Duration where it > 0s, "has to be longer than zero"
type Limit = F64 where 0.0 < it <= F64.max_value(), "needs a finite limit above its target"
type Positive = Int where it >= 1

pub fn Options.watcher(self) -> Watcher {
  var residuals = @required.map(((name, target)) => Residual { name, target })
    + @optional.map(((name, target)) => Residual { name, target, is_required: false })
  names = residuals.map(residual => residual.name)
  labels = Labels(@step_label, @iteration_label, names) catch bad {
    fail cli.invalid("giveup", "a name or a label is blank, or is used twice: {bad.label}")
  }

  for (name, limit) in @ceilings { set_ceiling(edit residuals, labels, name, limit) }

  // A solver that's allowed many iterations gains little in each, so its trend takes longer to
  // show.
  window = @window else (@iterations / 10).clamp(8, 1000)
  overall_allowance = if @step_iterations is some(given) {
    i128(given)
  } else {
    5 * i128(@iterations)
  }

  rules = Rules { residuals, allowance: @iterations, opening: @opening, window, overall_allowance }
  grouping: Grouping = if @line_per_iteration { :by_line } else { :by_number }
  Watcher(rules, labels, grouping, @new_table(labels, residuals))
}

fn set_ceiling(edit residuals: [Residual], labels: Labels, name: Str, limit: Limit) {
  some(:residual(at)) = labels.meaning_of(name)
    else fail cli.invalid("giveup", "a --ceiling isn't for one of your residuals: {name}")

  edit residual = residuals.get(at) else panic("the labels were made from these residuals")
  if residual.ceiling is not none {
    fail cli.invalid("giveup", "--ceiling is given twice for a residual: {name}")
  }

  if limit <= residual.target {
    fail cli.invalid("giveup", "a --ceiling isn't above its residual's target: {name}")
  }

  residual.ceiling = limit
}

fn Options.new_table(self, labels: Labels, residuals: [Residual]) -> Table? {
  if not @table { return none }
  with_columns = labels.with_unwatched(@columns) catch bad {
    fail cli.invalid("giveup", "a --column is blank, or is already a name or a label: {bad.label}")
  }

  Table(Names { labels: with_columns, is_required: residuals.map(it => it.is_required) })
}

pub fn Options.plan(self) -> Plan {
  Plan {
    step_time: @step_time,
    request: if @save_file is some(file) {
      :file(file.path())
    } else {
      :signal(@save_signal?.kind else :usr1)
    },
    graces: Graces { save: @save_grace, terminate: @term_grace },
  }
}

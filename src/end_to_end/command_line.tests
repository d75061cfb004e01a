// Which options are accepted, and which are refused.
import server/scenarios { CommandResult, run_command }
import ../main { headline, replay_log, settling, with_tool }

with scenarios

test "the labels can be changed" {
  with_tool(() => {
    result = replay_log(
      "-r force=1e-3 --step-label increment --iteration-label it",
      "Increment 7 it 3 force 0\n",
    )
    expect headline(result) == "The run ended settled in load step 7, at iteration 3."
  })
}

test "refuses a command line that makes no sense" {
  with_tool(() => {
    for options in [
      "-r a=0", "-r a=-1", "-r a=nan", "-r a", "-r FORCE=1", "-r step=1", "-n 3", "--opening 0",
      "--window 5",
    ] {
      expect replay_log("-r force=1e-3 {options}", "").exit_code == 2
    }

    expect replay_log("--optional a=1", "").stderr.contains("--residual is needed")
    expect run_command("-r a=1 replay absent")
      == CommandResult { exit_code: 2, stderr: "giveup: \"absent\": no such file or folder\n" }
  })
}

test "the overall allowance can be anything from the allowance up" {
  with_tool(() => {
    refused = replay_log("-r force=1e-3 --step-iterations {each("49", "0", "many")}", "")
    expect refused.exit_code == 2 and refused.stderr.contains("--step-iterations")
    for options in ["--step-iterations 50", "-n {Int.max_value()}"] {
      expect replay_log("-r force=1e-3 {options}", settling).exit_code == 0
    }
  })
}

test "refuses options for a table that make no sense" {
  (options, words) = each(
    ("--table --line-per-iteration", "--line-per-iteration"),
    ("--column time", "--column needs --table"),
    ("--table --column ' '", "--column is blank"),
    ("--table --column Force", "already a name or a label: Force"),
    ("--table --column step", "already a name or a label: step"),
  )

  with_tool(() => {
    result = replay_log("-r force=1e-3 {options}", "")
    expect result.exit_code == 2 and result.stderr.contains(words)
  })
}

test "refuses a ceiling that makes no sense" {
  ceiling = each(
    "move=1e6",
    "step=1e6",
    "time=1e6",
    "=1e6",
    "force=1e-4",
    "force=1e-5",
    "force=0",
    "force=-1e6",
    "force=inf",
    "force=nan",
    "force=1e999",
    "force=big",
    "force=",
    "force",
    "force=5 --ceiling Force=5",
  )

  with_tool(() => {
    result = replay_log("-r force=1e-4 --table --column time --ceiling {ceiling}", "")
    expect result.exit_code == 2 and result.stderr.contains("--ceiling")
  })
}

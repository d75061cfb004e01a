// Decides when to ask a solver to stop, and when to insist. Times are counted from the run's start.

// `abandon` is to stop waiting for a solver that outlasts SIGKILL, as one stuck on a dead disk
// does.
pub type Action = ask_to_save | terminate | kill | abandon

// How long the solver gets to save, and how long after SIGTERM.
pub data Graces { save: Duration, terminate: Duration }

pub type Escalation {
  pub readonly graces: Graces,
  pub readonly latest: Action? = none,
  pub readonly latest_at: Duration = 0s,
}

const kill_grace = 10s

// Ctrl-C cuts a grace short, but not this early, since one press may be delivered twice.
const least_hurried_grace = 1s

pub fn Escalation.new(graces: Graces) -> Escalation {
  claim result.latest is none and result.graces == graces

  Escalation { graces }
}

// Returns what to do now, if anything, to a solver that's still running and has to stop.
pub fn Escalation.next(edit self, now: Duration, is_hurried: Bool = false) -> Action? {
  spec waited = now - old @latest_at
  spec is_cut_short = is_hurried and waited >= 1s

  // Each action follows the gentler one, exactly when that has had its time.
  claim (result == some(:ask_to_save)) == (old @latest is none)
  claim (result == some(:terminate))
    == (old @latest == :ask_to_save and (waited >= @graces.save or is_cut_short))
  claim (result == some(:kill))
    == (old @latest == :terminate and (waited >= @graces.terminate or is_cut_short))
  claim (result == some(:abandon))
    == (old @latest is some(:kill | :abandon) and (waited >= 10s or is_cut_short))
  claim if result is none { self == old self } else { @latest == result and @latest_at == now }
  claim @graces == old @graces

  is_due = @time_left(now) == 0s or (is_hurried and now - @latest_at >= least_hurried_grace)
  if not is_due { return none }
  @latest = match @latest {
    none => :ask_to_save
    some(:ask_to_save) => :terminate
    some(:terminate) => :kill
    some(:kill | :abandon) => :abandon
  }

  @latest_at = now
  @latest
}

// Returns how long it is until the next action is due.
pub fn Escalation.time_left(self, now: Duration) -> Duration {
  grace = match @latest {
    none => return 0s
    some(:ask_to_save) => @graces.save
    some(:terminate) => @graces.terminate
    some(:kill | :abandon) => kill_grace
  }

  max(grace - (now - @latest_at), 0s)
}

// Follows a run from one iteration to the next, and decides which steps settled and whether the
// current one is hopeless. It uses no ports, so that its rules can be proved.
import ./figure { Figure, Target }
import ./iterations { Event, Iteration }

pub data Residual { name: Text, target: Target, is_required: Bool = true }

// `allowance` is how many iterations an attempt at a step may take.
pub data Rules { residuals: List<Residual>, allowance: Size }
  where residuals.any(residual => residual.is_required)

// Output that comes before any step's label belongs to an unnumbered step.
pub type Step = unnumbered | numbered(Int)

pub type Verdict = allowance_used

// One try at a step. A step has several if the solver begins counting its iterations again.
pub data Attempt { used: Size = 0, recent: List<Iteration> = [], is_settled: Bool = false }

pub type Monitor {
  pub readonly rules: Rules,
  pub readonly step: Step = :unnumbered,
  pub readonly attempt: Attempt = Attempt {},
  // How many steps the solver worked on and then left unsettled.
  pub readonly abandoned_steps: Size = 0,
  settled_earlier: Step? = none,
}

const kept_iterations = 8

pub fn Monitor.new(rules: Rules) -> Monitor {
  claim result.last_settled() is none

  Monitor { rules }
}

pub fn Rules.are_met_by(self, figures: [Figure]) -> Bool {
  require figures.size == @residuals.size
  claim result == every at, residual in @residuals {
    if residual.is_required { figures[at] is :value(size) and size <= residual.target }
  }

  // An iteration whose figures are all lost or damaged settles nothing.
  claim if result {
    any figure in figures { figure is :value(_) }
  }

  for at, residual in @residuals {
    if residual.is_required and not figures[at].meets(residual.target) { return false }
  }

  true
}

pub fn Monitor.apply(edit self, event: Event) {
  // Only an iteration that meets all the required targets leaves the current step settled.
  claim @attempt.is_settled == (event is :iteration(it) and @rules.are_met_by(it.figures))

  // A step stays on record as the last that settled only if it was still settled when it ended.
  claim @settled_earlier
    == if event is :new_step(_) { (old self).last_settled() } else { old @settled_earlier }
  claim @step == if event is :new_step(number) { :numbered(number) } else { old @step }
  claim @attempt.used == if event is :iteration(_) { old @attempt.used + 1 } else { 0 }

  match event {
    :new_step(number) => {
      if @attempt.used > 0 and not @attempt.is_settled { @abandoned_steps += 1 }
      @settled_earlier = @last_settled()
      @step = :numbered(number)
      @attempt = Attempt {}
    }
    :new_attempt => @attempt = Attempt {}
    :iteration(iteration) => @attempt.add(iteration, @rules)
  }
}

fn Attempt.add(edit self, iteration: Iteration, rules: Rules) {
  @used += 1
  @is_settled = rules.are_met_by(iteration.figures)
  @recent.push(iteration)
  if @recent.size > kept_iterations { @recent.remove(0) }
}

pub fn Monitor.last_settled(self) -> Step? {
  claim result == if @attempt.is_settled { some(@step) } else { @settled_earlier }

  if @attempt.is_settled { @step } else { @settled_earlier }
}

// Returns why the run should be stopped now, or none if it should go on.
pub fn Monitor.verdict(self) -> Verdict? {
  claim if @attempt.is_settled { result is none }
  claim if not @attempt.is_settled and @attempt.used >= @rules.allowance { result is not none }

  if @attempt.is_settled { return none }
  if @attempt.used >= @rules.allowance { :allowance_used } else { none }
}

// Follows a run from one iteration to the next, and decides which steps settled and whether the
// current one is hopeless. It uses no ports, so that its rules can be proved.
import ./figure { Figure, Magnitude, Target }
import ./gauge { Breach, Gauge }
import ./iterations { Event, Iteration }
import ./ledger { Entry, Ledger, Step }
import ./track { Track, Trouble }
import ./trend { Window }

pub data Residual {
  name: Text,
  target: Target,
  is_required: Bool = true,
  ceiling: Magnitude? = none,
}

pub data Rules {
  residuals: List<Residual>,
  allowance: Int,  // how many iterations an attempt at a step may take
  opening: Int,    // how many of those, at its start, are left out of every trend
  window: Window,
  // How many in a row a step may go unsettled, over all its attempts. A multiple of any allowance
  // fits.
  overall_allowance: i128,
}
  where residuals.any(residual => residual.is_required),
    1 <= opening < allowance <= overall_allowance

pub type Verdict =
  | allowance_used
  | overall_allowance_used
  | above_ceiling(name: Text, Breach)
  | residual(name: Text, Trouble)

// What an attempt has seen of one residual. The gauge is unused if that has no ceiling.
pub data History { track: Track = Track(), gauge: Gauge = Gauge() }

// One try at a step. A step has several if the solver begins counting its iterations again, or
// leaves its targets after it has met them.
//
// It holds all that a verdict rests on and no more, so that a copy is cheap to try figures on.
pub data Attempt {
  used: Size = 0,
  histories: List<History>,  // one for each residual
  is_settled: Bool = false,
  // How many of the step's latest iterations in a row were unsettled, counting earlier attempts'.
  unsettled_iterations: Size = 0,
}

pub type Monitor {
  pub readonly rules: Rules,
  pub readonly step: Step = :unnumbered,
  pub readonly steps_begun: Size = 0,
  pub readonly attempt: Attempt,
  pub readonly recent: Deque<Iteration> = Deque(),  // the attempt's iterations, for the report
  ledger: Ledger = Ledger(),
}
  claim @attempt.histories.size == @rules.residuals.size
  claim if @attempt.is_settled { @attempt.unsettled_iterations == 0 }
  claim if @attempt.is_settled or @attempt.used > 0 {
    @ledger.entries.last() == Entry { step: @step, is_met: @attempt.is_settled }
  }

  // Every trend is still empty at the end of an opening, so neither the opening's figures nor any
  // from before it can ever count in a trend.
  claim if @attempt.used <= @rules.opening {
    every history in @attempt.histories { identical(history.track, Track()) }
  }

  // No gauge holds a number from before its attempt, or a breach of a ceiling that wasn't given.
  claim every at, history in @attempt.histories {
    if @attempt.used == 0 or @rules.residuals[at].ceiling is none {
      identical(history.gauge, Gauge())
    }
  }

// This covers the largest window, even for a residual that's printed only every tenth time.
const kept_iterations = 10_000

pub fn Monitor.new(rules: Rules) -> Monitor {
  claim result.last_settled() is none and identical(result.rules, rules)

  Monitor { rules, attempt: Attempt(rules) }
}

pub fn Monitor.apply(edit self, event: Event) {
  proved require event.has_figures(@rules.residuals.size)
  claim identical(@rules, old @rules)

  // Only an iteration that meets all the required targets leaves the current step settled.
  claim @attempt.is_settled == (event is :iteration(it) and @rules.are_met_by(it.figures))

  // Each iteration goes on its step's record, and a step's label changes nothing there. A retry
  // counts as a miss until its first iteration is complete.
  claim if event is :new_step(_) {
    @ledger.entries == (old @ledger).entries
  } else {
    @ledger.entries == (old @ledger).entries + [Entry { step: @step, is_met: @attempt.is_settled }]
  }

  claim @steps_begun == old @steps_begun + if event is :new_step(_) { 1 } else { 0 }
  claim @step == match event {
    :new_step(:number(number)) => :numbered(number)
    :new_step(:unreadable) => :unreadable(old @steps_begun)
    :new_attempt | :iteration(_) => old @step
  }

  // The opening and the allowance start over at each step, each retry and each jump from the
  // targets.
  claim @attempt.used
    == if event is not :iteration(_) {
      0
    } else if old @attempt.is_settled and not @attempt.is_settled {
      1
    } else {
      old @attempt.used + 1
    }

  // The overall allowance starts over only at a new step or a settled iteration.
  claim @attempt.unsettled_iterations == match event {
    :new_step(_) => 0
    :new_attempt => old @attempt.unsettled_iterations
    :iteration(_) => if @attempt.is_settled { 0 } else { old @attempt.unsettled_iterations + 1 }
  }

  // Each residual that has a ceiling is gauged by its own figure, against its own attempt's
  // numbers.
  claim if event is :iteration(it) {
    every at, residual in @rules.residuals {
      if residual.ceiling is some(ceiling) {
        previous = if @attempt.used == 1 { none } else { (old @attempt).histories[at].gauge.latest }
        @attempt.histories[at].gauge.follows(previous, it.figures[at], ceiling)
      }
    }
  }

  match event {
    :new_step(counter) => {
      @step = if counter is :number(number) { :numbered(number) } else { :unreadable(@steps_begun) }
      @steps_begun += 1
      @attempt = Attempt(@rules)
    }
    :new_attempt => @attempt.start_over(@rules)
    :iteration(iteration) => {
      @attempt.add(iteration.figures, @rules)
      @recent.push_back(iteration)
    }
  }

  while @recent.size > min(@attempt.used, kept_iterations) { @recent.pop_front() }
  if event is not :new_step(_) {
    @ledger.add(Entry { step: @step, is_met: @attempt.is_settled })
  }
}

// Returns how things would stand after one more iteration.
pub fn Monitor.after(self, iteration: Iteration) -> Monitor {
  proved require iteration.figures.size == @rules.residuals.size

  var later = copy self
  later.apply(:iteration(iteration))
  later
}

pub fn Monitor.last_settled(self) -> Step? {
  claim ledger.is_last_settled(result, @ledger.entries)

  // It agrees with how the current step stands, once that has an iteration.
  claim if @attempt.is_settled or @attempt.used > 0 { (result == @step) == @attempt.is_settled }

  @ledger.last_settled()
}

// Counts the other steps whose latest iteration missed a target.
pub fn Monitor.other_unsettled_steps(self) -> Size { @ledger.unsettled_besides(@step) }

// Returns why the run should be stopped now, or none if it should go on.
pub fn Monitor.verdict(self) -> Verdict? {
  spec is_spent = @attempt.unsettled_iterations >= @rules.overall_allowance
  claim if @attempt.is_settled { result is none }
  claim if @attempt.used <= @rules.opening { result is none or result == :overall_allowance_used }
  claim if is_spent { result is not none } else { result != :overall_allowance_used }
  claim if not @attempt.is_settled and @attempt.used >= @rules.allowance {
    result is some(:allowance_used | :above_ceiling(_, _) | :residual(_, _))
  }

  // After the opening, any breach stops an unsettled step, and the leftmost is the reason given.
  claim (result is some(:above_ceiling(_, _)))
    == (not @attempt.is_settled
      and @attempt.used > @rules.opening
      and any history in @attempt.histories { history.gauge.breach is not none })
  claim if result is some(:above_ceiling(name, breach)) {
    any at, residual in @rules.residuals {
      residual.name == name
        and identical(@attempt.histories[at].gauge.breach, some(breach))
        and every left in 0..at { @attempt.histories[left].gauge.breach is none }
    }
  }

  @attempt.verdict(@rules)
}

// A residual that's within its ceiling, or is no larger than in the iteration before, never gets a
// run stopped by that ceiling.
pub proof fn only_a_rise_is_stopped(start: Monitor, first: Iteration, second: Iteration) {
  require first.figures.size == second.figures.size == start.rules.residuals.size
  claim if start.after(first).after(second).verdict() is some(:above_ceiling(name, breach)) {
    any at, residual in start.rules.residuals {
      residual.name == name
        and residual.ceiling == breach.ceiling
        and second.figures[at] is :value(size)
        and size > breach.ceiling
        and if first.figures[at] is :value(before) { size > before }
    }
  }
}

// Whether an iteration that has these figures so far is sure to bring a verdict, whatever its
// missing ones turn out to be. They may never come, so a stop can't wait for them.
pub fn Monitor.is_doomed_by(self, figures: [Figure]) -> Bool {
  require figures.size == @rules.residuals.size
  spec is_last_overall = @attempt.unsettled_iterations + 1 >= @rules.overall_allowance
  claim if result {
    (@attempt.used >= @rules.opening or is_last_overall) and not @rules.are_met_by(figures)
  }

  claim if is_last_overall or (not @attempt.is_settled and @attempt.used + 1 >= @rules.allowance) {
    result == @rules.are_missed_by(figures)
  }

  if not @rules.are_missed_by(figures) { return false }

  // The missing figures can't settle the step now, so they could only add reasons to give up.
  var trial = copy @attempt
  trial.add(figures, @rules)
  trial.verdict(@rules) is not none
}

fn Attempt.new(rules: Rules) -> Attempt {
  Attempt { histories: List.filled(rules.residuals.size, History {}) }
}

// Begins the same step's next attempt.
fn Attempt.start_over(edit self, rules: Rules) {
  self = Attempt { ..Attempt(rules), unsettled_iterations: @unsettled_iterations }
}

fn Attempt.add(edit self, figures: [Figure], rules: Rules) {
  proved require figures.size == rules.residuals.size == @histories.size

  // A jump away from the targets is most likely a new load, whose label was lost or damaged.
  is_met = rules.are_met_by(figures)
  if @is_settled and not is_met { @start_over(rules) }

  @used += 1
  @is_settled = is_met
  if is_met { @unsettled_iterations = 0 } else { @unsettled_iterations += 1 }
  for at, residual in rules.residuals {
    if residual.ceiling is some(ceiling) { @histories[at].gauge.add(figures[at], @used, ceiling) }
  }

  // A new load makes the residuals jump, and they may take a few iterations to turn around.
  if @used <= rules.opening { return }
  left = rules.allowance - @used
  for at, residual in rules.residuals {
    @histories[at].track.add(figures[at], @used, residual.target, rules.window, left)
  }
}

// These are all the reasons to find a step hopeless, and the first that applies is reported.
fn Attempt.verdict(self, rules: Rules) -> Verdict? {
  proved require rules.residuals.size == @histories.size

  if not @is_settled and @used > rules.opening {
    for at, residual in rules.residuals {
      breach = @histories[at].gauge.breach else continue
      return :above_ceiling(residual.name, breach)
    }

    for at, residual in rules.residuals {
      trouble = @histories[at].track.trouble(residual.is_required, rules.window) else continue
      return :residual(residual.name, trouble)
    }

    if @used >= rules.allowance { return :allowance_used }
  }

  if @unsettled_iterations >= rules.overall_allowance { :overall_allowance_used } else { none }
}

pub fn Rules.are_met_by(self, figures: [Figure]) -> Bool {
  require figures.size == @residuals.size
  claim result == every at, residual in @residuals {
    if residual.is_required { figures[at] is :value(size) and size <= residual.target }
  }

  // An iteration whose figures are all lost or damaged settles nothing.
  claim if result {
    any figure in figures { figure is :value(_) }
  }

  for at, residual in @residuals {
    if residual.is_required and not figures[at].meets(residual.target) { return false }
  }

  true
}

fn Rules.are_missed_by(self, figures: [Figure]) -> Bool {
  require figures.size == @residuals.size

  any at, residual in @residuals {
    residual.is_required and figures[at] is not :missing and not figures[at].meets(residual.target)
  }
}

// Gathers figures into iterations, since a solver may print each residual on a line of its own.
import ./figure { Figure }
import ./findings { Counter, Findings }

// It has one figure for each residual. `number` is none if that was unreadable.
pub data Iteration { number: Int?, figures: List<Figure> }

// `new_attempt` means that the solver began counting iterations again within a step, as it does
// for a substep, or to retry with a smaller load.
pub type Event = new_step(Counter) | new_attempt | iteration(Iteration)

pub spec fn Event.has_figures(self, count: Int) -> Bool {
  if self is :iteration(iteration) { iteration.figures.size == count } else { true }
}

// How to tell where an iteration begins.
pub type Grouping = by_number | by_line

pub type Collector {
  pub readonly residual_count: Size,
  grouping: Grouping,
  pub readonly step: Counter? = none,
  // An unreadable step's label has come again, on a line of its own, since the latest iteration's.
  has_repeated_step_label: Bool = false,
  // The step's latest iteration, and the latest whose number could be read.
  iteration: Counter? = none,
  pub readonly latest_number: Int? = none,
  // The latest iteration's figures, which are kept after it's been handed on.
  figures: List<Figure>,
  // An iteration's label has come, perhaps for a second time, and no figure has come since.
  label_awaits_figure: Bool = false,
}
  claim @figures.size == @residual_count
  claim if @label_awaits_figure { @grouping is :by_number and @iteration is not none }
  claim if @iteration is some(:number(number)) { @latest_number == number }
  claim if @has_repeated_step_label { @step == :unreadable }

pub fn Collector.new(residual_count: Size, grouping: Grouping) -> Collector {
  Collector { residual_count, grouping, figures: List.filled(residual_count, Figure.missing) }
}

// Returns the iteration that's still waiting for some of its figures.
pub fn Collector.open(self) -> Iteration? {
  if @is_open() { @latest() } else { none }
}

fn Collector.is_open(self) -> Bool {
  @grouping is :by_number and @iteration is not none and @figures.has(:missing)
}

fn Collector.latest(self) -> Iteration {
  Iteration { number: @iteration?.value(), figures: @figures }
}

// Whether the iteration is `earlier` as it was, or holds only the line's figures, or holds both.
spec fn Iteration.comes_from(self, earlier: Iteration?, line: Findings, may_join: Bool) -> Bool {
  (every at, figure in @figures { identical(figure, line.figure(at)) })
    or (earlier is some(before)
      and (identical(self, before) or (may_join and @joins(before, line))))
}

// Whether it has all the figures of both, and no others.
spec fn Iteration.joins(self, before: Iteration, line: Findings) -> Bool {
  @figures.size == before.figures.size and every at, figure in @figures {
    (figure == before.figures[at] and (line.figure(at) is :missing or line.figure(at) == figure))
      or (figure == line.figure(at) and before.figures[at] is :missing)
  }
}

spec fn iteration_count(events: [Event], open: Iteration?) -> Int {
  events.count(event => event is :iteration(_)) + if open is none { 0 } else { 1 }
}

pub fn Collector.add(edit self, line: Findings) -> List<Event> {
  spec changes_step = line.step is not none and line.step != old @step
  spec is_labeled = line.iteration is not none or (old @label_awaits_figure and not changes_step)
  spec begins_iteration = match old @grouping {
    :by_number => line.iteration == :unreadable
      or (line.iteration is not none and (changes_step or line.iteration != old @iteration))
      or (is_labeled and not agrees(line, old @figures))
    :by_line => not line.mentions.is_empty()
  }

  claim every event in result { event.has_figures(@residual_count) }

  // No figure is made up, and none is carried across a label into another iteration or step.
  spec may_join = not changes_step and not begins_iteration
  claim every event in result {
    if event is :iteration(closed) { closed.comes_from((old self).open(), line, may_join) }
  }

  claim if @open() is some(open) { open.comes_from((old self).open(), line, may_join) }

  // No earlier figure hides one on the first line of figures from an iteration's label on.
  claim if @grouping is :by_number and is_labeled {
    every at, figure in @figures { line.figure(at) is :missing or line.figure(at) == figure }
  }

  // Those are the figures of the open iteration, or else of the last one that was handed on.
  claim if @iteration is not none and not @is_open() {
    if result.last() is some(event) {
      event is :iteration(closed) and closed.figures == @figures
    } else {
      not (old self).is_open() and @figures == old @figures
    }
  }

  // Each iteration that's printed is handed on once, whatever becomes of its figures.
  spec held = iteration_count([], (old self).open())
  claim if begins_iteration { iteration_count(result, @open()) == held + 1 }
  claim if not begins_iteration and old @step != :unreadable {
    iteration_count(result, @open()) == held
  }

  // A new step's label always begins one, after the old step's iteration and before the new one's.
  claim if changes_step {
    result.get(held) is some(:new_step(step)) and line.step == step
  }

  claim if changes_step and (old self).open() is some(open) { result.first() == :iteration(open) }

  // While steps' numbers are readable, only a new one begins a step. Only a counter that goes down
  // begins an attempt.
  claim every event in result {
    match event {
      :new_step(_) => changes_step or old @step == :unreadable
      :new_attempt => line.iteration is some(:number(number))
        and old @latest_number is some(latest)
        and number < latest
      :iteration(_) => true
    }
  }

  // The labels that those claims look back at are the latest that were printed.
  claim @step == (line.step else old @step)
  claim if @grouping is :by_number {
    @iteration == (line.iteration else if changes_step { none } else { old @iteration })
      and @label_awaits_figure == (is_labeled and line.mentions.is_empty())
  }

  var events = List<Event>()
  if @step_begun_by(line) is some(step) {
    @close(edit events)
    @step = step
    @latest_number = none
    @has_repeated_step_label = false
    events.push(:new_step(step))
  } else if @iteration_counter(line) is not none {
    @has_repeated_step_label = false
  } else if line.step == :unreadable {
    @has_repeated_step_label = true
  }

  begun = @iteration_begun_by(line)
  if begun is some(counter) {
    @close(edit events)
    @iteration = counter
    @figures.fill(:missing)
    if counter is :number(number) {
      if @latest_number is some(latest) and number < latest { events.push(:new_attempt) }
      @latest_number = number
    }
  }

  @label_awaits_figure =
    line.mentions.is_empty() and (@label_awaits_figure or @iteration_counter(line) is not none)

  // Figures outside an iteration, such as the tolerances in a banner, aren't residuals.
  if begun is none and not @is_open() { return events }
  fill(edit @figures, line)
  if not @is_open() { events.push(:iteration(@latest())) }
  events
}

// A line that differs from the figures so far is about some other moment, such as an iteration
// whose label was lost. So none of its figures may join them.
fn fill(edit figures: List<Figure>, line: Findings) {
  claim figures.size == old figures.size
  claim if agrees(line, old figures) {
    every at, figure in figures {
      identical(
        figure,
        if (old figures)[at] is :missing { line.figure(at) } else { (old figures)[at] },
      )
    }
  } else {
    identical(figures, old figures)
  }

  if not agrees(line, figures) { return }
  for at in 0..figures.size {
    if figures[at] is :missing { figures[at] = line.figure(at) }
  }
}

fn agrees(line: Findings, figures: [Figure]) -> Bool {
  every at, figure in figures {
    figure is :missing or line.figure(at) is :missing or line.figure(at) == figure
  }
}

// Returns the iteration that was still open when the output ended, if there was one.
pub fn Collector.finish(edit self) -> List<Event> {
  claim every event in result { event.has_figures(@residual_count) }
  claim if (old self).open() is some(open) {
    result == [:iteration(open)]
  } else {
    result.is_empty()
  }

  var events = List<Event>()
  @close(edit events)
  events
}

fn Collector.step_begun_by(self, line: Findings) -> Counter? {
  if line.step is not none and line.step != @step { return line.step }

  // A second "step **" may be the next step, or this one's label again. Only the iterations can
  // tell, by starting over.
  latest = try @latest_number
  starts_over = match @grouping {
    :by_number => (@has_repeated_step_label or line.step == :unreadable)
      and line.iteration is some(:number(number))
      and (number < latest or (number == latest and number <= 1))
    :by_line => @has_repeated_step_label and not line.mentions.is_empty()
  }

  if starts_over { :unreadable } else { none }
}

fn Collector.iteration_begun_by(self, line: Findings) -> Counter? {
  // Nothing shows that two unreadable counters are the same, so each begins an iteration.
  counter = @iteration_counter(line)
  if counter is not none and (counter == :unreadable or counter != @iteration) { return counter }

  // The same number again may be a summary, or a counter that has stuck. Only the figures can tell.
  is_labeled = counter is not none or @label_awaits_figure
  if is_labeled and not agrees(line, @figures) { @iteration } else { none }
}

fn Collector.iteration_counter(self, line: Findings) -> Counter? {
  match @grouping {
    :by_number => line.iteration
    :by_line if line.mentions.is_empty() => none
    :by_line => :number((@latest_number else 0).checked_add(1) else panic("no step has 2^63 lines"))
  }
}

fn Collector.close(edit self, edit events: List<Event>) {
  if @open() is some(iteration) { events.push(:iteration(iteration)) }
  @iteration = none
  @label_awaits_figure = false
}

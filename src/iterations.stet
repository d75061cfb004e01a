// Gathers figures into iterations, since a solver may print each residual on a line of its own.
import ./figure { Figure }
import ./labels { Counter, Findings }

// It has one figure for each residual. `number` is none if that was unreadable.
pub data Iteration { number: Int?, figures: List<Figure> }

// `new_attempt` means that the solver began counting iterations again within a step, as it does
// for a substep, or to retry with a smaller load.
pub type Event = new_step(Counter) | new_attempt | iteration(Iteration)

pub spec fn Event.has_figures(self, count: Int) -> Bool {
  if self is :iteration(iteration) { iteration.figures.size == count } else { true }
}

// How to tell where an iteration begins.
pub type Grouping = by_number | by_line

pub type Collector {
  pub readonly residual_count: Size,
  grouping: Grouping,
  step: Counter? = none,
  // An unreadable step's label has come again, on a line of its own, since the latest iteration's.
  has_step_heading: Bool = false,
  // The step's latest iteration, and the latest whose number could be read.
  iteration: Counter? = none,
  latest_number: Int? = none,
  // The iteration that's still waiting for some of its figures.
  pub readonly open: Iteration? = none,
}
  claim if @open is some(iteration) { iteration.figures.size == @residual_count }

pub fn Collector.new(residual_count: Size, grouping: Grouping) -> Collector {
  Collector { residual_count, grouping }
}

pub fn Collector.add(edit self, line: Findings) -> List<Event> {
  claim every event in result { event.has_figures(@residual_count) }

  var events = List<Event>()
  if @step_begun_by(line) is some(step) {
    @close(edit events)
    @step = step
    @iteration = none
    @latest_number = none
    @has_step_heading = false
    events.push(:new_step(step))
  } else if @iteration_counter(line) is not none {
    @has_step_heading = false
  } else if line.step == :unreadable {
    @has_step_heading = true
  }

  // Nothing shows that two unreadable counters are the same, so each begins an iteration.
  if @iteration_counter(line) is some(counter)
      and (counter is :unreadable or @iteration != counter) {
    @close(edit events)
    @iteration = counter
    @open = Iteration {
      number: counter.value(),
      figures: List.filled(@residual_count, Figure.missing),
    }

    if counter is :number(number) {
      if @latest_number is some(latest) and number < latest { events.push(:new_attempt) }
      @latest_number = number
    }
  }

  // Figures outside an iteration, such as the tolerances in a banner, aren't residuals.
  edit open = @open else return events
  for mention in line.mentions {
    edit figure =
      open.figures.get(mention.residual) else panic("the labels name the same residuals")
    if figure is :missing { figure = mention.figure }
  }

  if @grouping is :by_line or not open.figures.has(:missing) { @close(edit events) }
  events
}

// Returns the iteration that was still open when the output ended, if there was one.
pub fn Collector.finish(edit self) -> List<Event> {
  claim every event in result { event.has_figures(@residual_count) }

  var events = List<Event>()
  @close(edit events)
  events
}

fn Collector.step_begun_by(self, line: Findings) -> Counter? {
  if line.step is not none and line.step != @step { return line.step }

  // A second "step **" may be the next step, or this one's label again. Only the iterations can
  // tell, by starting over.
  latest = try @latest_number
  starts_over = match @grouping {
    :by_number => (@has_step_heading or line.step == :unreadable)
      and line.iteration is some(:number(number))
      and (number < latest or (number == latest and number <= 1))
    :by_line => @has_step_heading and not line.mentions.is_empty()
  }

  if starts_over { :unreadable } else { none }
}

fn Collector.iteration_counter(self, line: Findings) -> Counter? {
  match @grouping {
    :by_number => line.iteration
    :by_line if line.mentions.is_empty() => none
    :by_line => :number((@latest_number else 0).checked_add(1) else panic("no step has 2^63 lines"))
  }
}

fn Collector.close(edit self, edit events: List<Event>) {
  if @open.take() is some(iteration) { events.push(:iteration(iteration)) }
}

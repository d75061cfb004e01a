// Gathers figures into iterations, since a solver may print each residual on a line of its own.
import ./figure { Figure }
import ./labels { Counter, Findings }

// It has one figure for each residual. `number` is none if that was unreadable.
pub data Iteration { number: Int?, figures: List<Figure> }

// `new_attempt` means that the solver began counting iterations again within a step, as it does
// for a substep, or to retry with a smaller load.
pub type Event = new_step(Int) | new_attempt | iteration(Iteration)

pub spec fn Event.has_figures(self, count: Int) -> Bool {
  if self is :iteration(iteration) { iteration.figures.size == count } else { true }
}

// How to tell where an iteration begins.
pub type Grouping = by_number | by_line

pub type Collector {
  pub readonly residual_count: Size,
  grouping: Grouping,
  step: Int? = none,
  // The step's latest iteration, and the latest whose number could be read.
  iteration: Counter? = none,
  latest_number: Int? = none,
  // The iteration that's still waiting for some of its figures.
  pub readonly open: Iteration? = none,
}
  claim if @open is some(iteration) { iteration.figures.size == @residual_count }

pub fn Collector.new(residual_count: Size, grouping: Grouping) -> Collector {
  Collector { residual_count, grouping }
}

pub fn Collector.add(edit self, line: Findings) -> List<Event> {
  claim every event in result { event.has_figures(@residual_count) }

  var events = List<Event>()
  if line.step is some(step) and @step != step {
    @close(edit events)
    @step = step
    @iteration = none
    @latest_number = none
    events.push(:new_step(step))
  }

  // Nothing shows that two unreadable counters are the same, so each begins an iteration.
  if @iteration_counter(line) is some(counter)
      and (counter is :unreadable or @iteration != counter) {
    @close(edit events)
    @iteration = counter
    @open = Iteration {
      number: counter.value(),
      figures: List.filled(@residual_count, Figure.missing),
    }

    if counter is :number(number) {
      if @latest_number is some(latest) and number < latest { events.push(:new_attempt) }
      @latest_number = number
    }
  }

  // Figures outside an iteration, such as the tolerances in a banner, aren't residuals.
  edit open = @open else return events
  for mention in line.mentions {
    edit figure =
      open.figures.get(mention.residual) else panic("the labels name the same residuals")
    if figure is :missing { figure = mention.figure }
  }

  if @grouping is :by_line or not open.figures.has(:missing) { @close(edit events) }
  events
}

// Returns the iteration that was still open when the output ended, if there was one.
pub fn Collector.finish(edit self) -> List<Event> {
  claim every event in result { event.has_figures(@residual_count) }

  var events = List<Event>()
  @close(edit events)
  events
}

fn Collector.iteration_counter(self, line: Findings) -> Counter? {
  match @grouping {
    :by_number => line.iteration
    :by_line if line.mentions.is_empty() => none
    :by_line => :number((@latest_number else 0).checked_add(1) else panic("no step has 2^63 lines"))
  }
}

fn Collector.close(edit self, edit events: List<Event>) {
  if @open.take() is some(iteration) { events.push(:iteration(iteration)) }
}

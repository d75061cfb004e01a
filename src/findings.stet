// What one line of a solver's output says, whether it has labels or is a table's row.
import ./figure { Figure }

pub data Mention { residual: Size, figure: Figure }

// A step's or an iteration's number. Fortran prints stars for one that's too wide for its field.
pub type Counter = number(Int) | unreadable

pub fn Counter.value(self) -> Int? {
  if self is :number(number) { number } else { none }
}

pub fn is_next(counter: Counter?, latest: Int?) -> Bool {
  counter is some(:number(number)) and latest is some(before) and before.checked_add(1) == number
}

pub data Findings {
  step: Counter? = none,
  iteration: Counter? = none,
  mentions: List<Mention> = [],
}

// Returns the line's figure for the residual, which is unreadable if it gives several that differ.
pub fn Findings.figure(self, residual: Int) -> Figure {
  claim result is :missing
    or (any mention in @mentions { mention.residual == residual and mention.figure == result })
    or (result is :unreadable and @contradicts_itself(residual))

  // No figure is believed, and none is called missing, if the line says otherwise anywhere.
  claim result is :unreadable or every mention in @mentions {
    if mention.residual == residual { mention.figure == result }
  }

  first = @mentions.first_where(mention => mention.residual == residual) else return :missing
  differs = @mentions.any(other => other.residual == residual and other.figure != first.figure)
  if differs { :unreadable } else { first.figure }
}

spec fn Findings.contradicts_itself(self, residual: Int) -> Bool {
  any one in @mentions {
    any other in @mentions {
      one.residual == residual and other.residual == residual and one.figure != other.figure
    }
  }
}

// Remembers how each step's latest iteration went, since a solver may go back to a step.

// Output that comes before any step's label belongs to an unnumbered step. Each step whose number
// is unreadable is one of its own, and is known by how many steps began before it.
pub type Step = unnumbered | numbered(Int) | unreadable(Size)

// Whether an iteration of the step met the targets.
pub data Entry { step: Step, is_met: Bool }

// `at` is the entry's place among all that were added.
type Standing { at: Size, is_met: Bool }

pub type Ledger {
  standings: Map<Step, Standing> = Map(),
  count: Size = 0,
  pub readonly entries: ProofOnly<List<Entry>> = proof_only([]),
}
  // The standings are the steps' latest entries.
  claim @count == @entries.size
  claim every step, standing in @standings {
    standing.at < @count and @entries[standing.at] == Entry { step, is_met: standing.is_met }
  }

  claim every at, entry in @entries {
    @standings.get(entry.step) is some(standing) and at <= standing.at
  }

pub fn Ledger.new() -> Ledger {
  claim result.entries.is_empty()

  Ledger {}
}

pub fn Ledger.add(edit self, entry: Entry) {
  claim @entries == old @entries + [entry]

  @standings[entry.step] = Standing { at: @count, is_met: entry.is_met }
  @count += 1
  @entries = proof_only(@entries + [entry])
}

// Whether the entry met the targets, and its step has had none since.
pub spec fn stays_met(entries: [Entry], at: Int) -> Bool {
  0 <= at < entries.size
    and entries[at].is_met
    and every later in at + 1..entries.size { entries[later].step != entries[at].step }
}

// Whether it's the step of the last entry that stays met, or is none and no entry does.
pub spec fn is_last_settled(step: Step?, entries: [Entry]) -> Bool {
  if step is none {
    return every at in 0..entries.size { not stays_met(entries, at) }
  }

  any at, entry in entries {
    entry.step == step
      and stays_met(entries, at)
      and every later in at + 1..entries.size { not stays_met(entries, later) }
  }
}

pub fn Ledger.last_settled(self) -> Step? {
  claim is_last_settled(result, @entries)

  var last: Step? = none, last_at = -1
  for step, standing in @standings {
    invariant if last is some(found) {
      @standings.get(found) is some(best) and best.is_met and best.at == last_at
    } else {
      last_at == -1
    }

    invariant every seen, other in @standings {
      if other.is_met and not _rest.has(seen) { other.at <= last_at }
    }

    if standing.is_met and standing.at > last_at {
      last = step
      last_at = standing.at
    }
  }

  last
}

pub fn Ledger.unsettled_besides(self, current: Step) -> Size {
  @standings.count((step, standing) => step != current and not standing.is_met)
}

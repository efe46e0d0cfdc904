// Why the two stacks give each step one label, wherever they meet.
part of frontier

spec fn label_in(runs: [Run], step: Int) -> Size? {
  top = try runs.last()
  if top.from <= step < top.to { top.label } else { label_in(runs[..runs.size - 1], step) }
}

// The runs rise to this step.
spec fn ends_by(runs: [Run], step: Int) -> Bool {
  claim if result {
    every later: Int {
      if later >= step { label_in(runs, later) is none }
    }
  }

  top = runs.last() else return true
  top.to <= step and ends_by(runs[..runs.size - 1], top.from)
}

// The runs fall to this step.
spec fn starts_from(runs: [Run], step: Int) -> Bool {
  claim if result {
    every earlier: Int {
      if earlier < step { label_in(runs, earlier) is none }
    }
  }

  top = runs.last() else return true
  step <= top.from and starts_from(runs[..runs.size - 1], top.to)
}

spec fn Frontier.meets_at(self, step: Int) -> Bool {
  ends_by(@southwest, step) and starts_from(@northeast, step)
}

pub spec fn Frontier.is_sound(self) -> Bool {
  @meets_at(@southwest.last()?.to else @northeast.last()?.from else 0)
}

// The current square's labels are on top of the northeast's stack.
pub spec fn Frontier.is_open(self) -> Bool { @from < @to and @meets_at(@from) }

// They have all been taken.
pub spec fn Frontier.is_bare(self) -> Bool {
  claim if result { @is_sound() }

  @is_open() and @meets_at(@to)
}

pub spec fn Frontier.has_labels_of(self, other: Frontier) -> Bool {
  every step: Int { @label_at(step) == other.label_at(step) }
}

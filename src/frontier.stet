// The line between the ground that a sweep has passed and the ground that it hasn't, with the
// labels of the cells just behind it.
//
// A sweep takes each square after all that's north and west of it, so that line is a staircase from
// southwest to northeast. Its steps are numbered along it: the north and east sides of the cell
// (x, y) are both step x - y, and its west and south sides are both step x - y - 1. So passing a
// square only changes the labels of one range of steps.
part proofs/frontier

import ./grid { Square }

// The steps from `from` up to, but not including, `to`.
data Run { from: Int, to: Int, label: Size } where from < to

// The runs are in two stacks, whose tops meet at the current square. The next square is usually
// near, so few runs have to move. A step that has no label is in no run.
pub type Frontier {
  southwest: List<Run> = [],
  northeast: List<Run> = [],
  pub readonly from: Int = 0,  // the current square's steps
  pub readonly to: Int = 1,
}

pub spec fn Frontier.label_at(self, step: Int) -> Size? {
  label_in(@southwest, step) else label_in(@northeast, step)
}

pub fn Frontier.new() -> Frontier {
  claim result.is_sound() and every step: Int { result.label_at(step) is none }

  Frontier {}
}

// Makes this the current square.
pub fn Frontier.move_to(edit self, square: Square) {
  claim @from == square.x - square.y - square.side and @to == square.x - square.y + square.side
  claim if (old self).is_sound() { @is_open() and @has_labels_of(old self) }

  @from = square.x - square.y - square.side
  @to = square.x - square.y + square.side
  while @southwest.last() is some(run) and run.to > @from {
    invariant if (old self).is_sound() { @is_sound() and @has_labels_of(old self) }

    @northeast.push(run)
    _ = @southwest.pop()
  }

  while @northeast.last() is some(run) and run.from < @from {
    invariant if (old self).is_sound() {
      @is_sound() and @has_labels_of(old self) and ends_by(@southwest, @from)
    }

    @southwest.push(@take_before(@from))
  }
}

// Takes a label off the current square's north or west side, or returns none if there are no more.
pub fn Frontier.take_label(edit self) -> Size? {
  claim @from == old @from and @to == old @to
  claim if (old self).is_open() {
    @is_open() and every step: Int {
      @label_at(step) == (old self).label_at(step)
        or (@from <= step < @to and (old self).label_at(step) == result and @label_at(step) is none)
    }
  }

  claim if (old self).is_open() and result is not none {
    any step in @from..@to { (old self).label_at(step) == result }
  }

  claim if (old self).is_open() and result is none {
    @is_bare() and every step in @from..@to { @label_at(step) is none }
  }

  prove if @is_open() and @northeast.last() is some(run) { @label_at(run.from) == run.label }
  if @northeast.last() is some(run) and run.from < @to { @take_before(@to).label } else { none }
}

// Labels the current square's south and east sides, once the others' labels have been taken.
pub fn Frontier.put_label(edit self, label: Size) {
  claim if (old self).is_bare() {
    @is_sound() and every step: Int {
      @label_at(step)
        == if old @from <= step < old @to { some(label) } else { (old self).label_at(step) }
    }
  }

  @southwest.push(Run { from: @from, to: @to, label })
}

// Takes as much of the northeast's top run as comes before this step.
fn Frontier.take_before(edit self, step: Int) -> Run {
  run = @northeast.pop() else panic("the caller has seen it")
  if run.to <= step { return run }
  @northeast.push(Run { ..run, from: step })
  Run { ..run, to: step }
}

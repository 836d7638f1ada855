// Follows the number of stitches on the needles from row to row, and judges each row against it.
import ./stitches { Shape, Tally, Times, Unreadable }

pub type Reading = readable(Shape) | unreadable(Unreadable)

// One working of a row. `repeats` is none if the row has no starred repeat.
pub data Work { repeats: Times?, tally: Tally, leaves: Size }

pub type Verdict =
  | adds_up(Work)
  | miscount(available: Size, Work)
  | unchecked(Work?)  // It isn't known how many stitches the row starts with.
  | uncountable(Unreadable)

// Returns none if it can't be known how many stitches the row leaves.
pub fn Verdict.work(self) -> Work? {
  // The other claims read a verdict through this function, so it mustn't hide any work from them.
  claim if self is :adds_up(work) | :miscount(_, work) { result == work }
  claim if self is :unchecked(work) { result == work }
  claim if self is :uncountable(_) { result is none }

  match self {
    :adds_up(work) | :miscount(_, work) => work
    :unchecked(work) => work
    :uncountable(_) => none
  }
}

// `count` is none after a row that couldn't be counted, or whose versions leave different numbers.
pub type Needles { pub readonly count: Size? }

pub fn Needles.new(count: Size?) -> Needles { Needles { count } }

// What's on the needles after a row: the number that all of its versions leave, if there is one.
pub spec fn left_by(verdicts: [Verdict]) -> Size? {
  count = try verdicts.first()?.work()?.leaves
  if every verdict in verdicts { verdict.work()?.leaves == count } { count } else { none }
}

// Works one row, and returns a verdict on each of its versions. A row has several versions when
// its corrections conflict.
pub fn Needles.work_row(edit self, versions: [Reading]) -> List<Verdict> {
  claim result.size == versions.size
  claim every at in 0..versions.size { result[at] == judge(versions[at], old @count) }

  // The count goes on exactly when every version leaves the same, so it favors none of them.
  claim @count == left_by(result)
  claim if @count is some(count) {
    every verdict in result { verdict.work()?.leaves == count }
  }

  claim if @count is none and result.size > 0 {
    result[0].work() is none
      or any verdict in result { verdict.work()?.leaves != result[0].work()?.leaves }
  }

  verdicts = versions.map(version => judge(version, @count))
  first = verdicts.first()?.work()?.leaves
  @count = if verdicts.all(verdict => verdict.work()?.leaves == first) { first } else { none }
  verdicts
}

spec fn uses(shape: Shape, repeats: Int) -> Int {
  shape.once.uses + if shape.starred is some(turn) { repeats * turn.uses } else { 0 }
}

spec fn creates(shape: Shape, repeats: Int) -> Int {
  shape.once.creates + if shape.starred is some(turn) { repeats * turn.creates } else { 0 }
}

pub fn judge(version: Reading, available: Size?) -> Verdict {
  // A row passes only if it uses exactly the stitches that are there, and it leaves what it
  // creates.
  claim if result is :adds_up(work) {
    available == work.tally.uses and work.leaves == work.tally.creates
  }

  claim if result.work() is some(work) {
    version is :readable(shape)
      and work.tally.uses == uses(shape, work.repeats else 1)
      and work.tally.creates == creates(shape, work.repeats else 1)
  }

  // The knitter is never sent to look for a mistake in a row that can be worked.
  claim every repeats: Times {
    if version is :readable(shape)
        and available is some(count)
        and uses(shape, repeats) == count
        and creates(shape, repeats) < 1 << 56 {
      result is :adds_up(_)
    }
  }

  // A miscount is real, and names the stitches that are there.
  claim if result is :miscount(count, work) { available == count and work.tally.uses != count }

  // A row goes unchecked only if the count is unknown, and gives one again unless it has a star.
  claim (result is :unchecked(_)) == (version is :readable(_) and available is none)
  claim if result is :unchecked(work) and version is :readable(shape) {
    work?.leaves == if shape.starred is none { shape.once.creates } else { none }
  }

  // No stitch is lost by a starred repeat that doesn't come out even, and it stops only when
  // there are too few for another turn.
  claim if result is :miscount(count, work) and version is :readable(shape) {
    match shape.starred {
      some(turn) => work.leaves == work.tally.creates + max(count - work.tally.uses, 0)
        and count < work.tally.uses + turn.uses
        and (work.tally.uses < count or work.repeats == 1)
      none => work.leaves == work.tally.creates
    }
  }

  // The number of repeats is given exactly when the row has a star to print it after.
  claim if result.work() is some(work) and version is :readable(shape) {
    (work.repeats is none) == (shape.starred is none)
  }

  shape = match version {
    :readable(shape) => shape
    :unreadable(problem) => return :uncountable(problem)
  }

  count = available else return :unchecked(if shape.starred is none { plain(shape) } else { none })
  work = fit(shape, count) catch problem { return :uncountable(problem) }
  if work.tally.uses == count { :adds_up(work) } else { :miscount(count, work) }
}

fn plain(shape: Shape) -> Work {
  Work { repeats: none, tally: shape.once, leaves: shape.once.creates }
}

// Works the starred repeat as many whole times as it fits, and at least once. Stitches that are
// left over stay on the needles. Were they dropped, the rows after would seem to add up, each with
// one repeat too few.
fn fit(shape: Shape, available: Size) -> Work {
  turn = shape.starred else return plain(shape)
  repeats: Times = max((available - shape.once.uses) / turn.uses, 1)
  tally = shape.once.plus(turn.times(repeats))
  left_over = max(available - tally.uses, 0)
  Work { repeats, tally, leaves: Size.of(tally.creates + left_over) else fail Unreadable.too_many }
}

// What the code that has been traced so far has done with each error. None of it is part of an
// error's value, so it's the same whichever branch is taken.
import ./causes { Cause, Origin, Trail }
import ./place { Place }

pub type Ledger {
  // The errors that errors.Join has collected, and that haven't been compared with nil since.
  collected: Set<Origin> = Set(),
  // Those that have been compared with nil, in order.
  tested: List<Origin> = [],
  // By an error variable's id, the checks that last cleared it.
  cleared_by: Map<Size, List<Origin>> = Map(),
  // The id of such a variable, for each time that it's been read since.
  cleared_reads: List<Size> = [],
  // For each check, the lines that had no error to hand on because it had cleared their variable.
  idle_lines: Map<Origin, Trail> = Map(),
}

pub fn Ledger.new() -> Ledger { Ledger {} }

// How far a ledger had got, for asking later what has happened since.
pub type Mark { tests: Size, reads: Size }

pub fn Ledger.mark(self) -> Mark { Mark { tests: @tested.size, reads: @cleared_reads.size } }

pub fn Ledger.note_join(edit self, joined: [Cause]) {
  @collected.extend(joined.filter_map(cause => collected_as(cause)))
}

pub fn Ledger.is_collecting(self, error: [Cause]) -> Bool {
  error.any(cause => collected_as(cause) is some(origin) and @collected.has(origin))
}

// An unknown error never counts as collected. The stand-in is one error, whichever line hands it
// on.
fn collected_as(cause: Cause) -> Origin? {
  match cause.origin() {
    :made(id) => :made(id)
    :stand_in(_) => :stand_in(none)
    :unknown(_) => none
  }
}

pub fn Ledger.note_nil_test(edit self, error: [Cause]) {
  for cause in error {
    if collected_as(cause) is some(origin) { _ = @collected.swap_remove(origin) }
    @tested.push(cause.origin())
  }
}

pub fn Ledger.tested_since(self, start: Mark) -> Set<Origin> { Set.of(@tested[start.tests..]) }

pub fn Ledger.forget_tests_since(edit self, start: Mark) { @tested.truncate(start.tests) }

pub fn Ledger.note_cleared(edit self, variable: Size, checks: [Cause]) {
  @cleared_by[variable] = checks.map(cause => cause.origin())
}

pub fn Ledger.note_read(edit self, variable: Size) {
  if @cleared_by.has(variable) { @cleared_reads.push(variable) }
}

// Puts a line that handed on no error down to the checks that cleared the variables which it read.
pub fn Ledger.note_idle_line(edit self, start: Mark, line: Place) {
  for origin in @cleared_reads[start.reads..].flat_map(variable => @cleared_by[variable]) {
    @idle_lines.get_or_insert(origin, []).push_unique(line)
  }
}

pub fn Ledger.with_idle_lines(self, take found: List<Cause>) -> List<Cause> {
  claim result.size == (old found).size
  claim every i in 0..result.size { result[i].when == (old found)[i].when }

  for edit cause in found {
    lines = @idle_lines.get(cause.origin()) else continue
    for place in lines { cause.trail.push_unique(place) }
  }

  found
}

// The numbers that a sweep carries along the line, and how they change at a switch or a crossing.
//
// Each measures something that's wrong with a plan so far, so more is always worse. A change is
// made only of sums, minimums and maximums, which keep that order. So a bound on a measure after a
// change can be turned into bounds on the measures before it.

// The most tracks that may lie side by side. It only affects speed, since a wider sketch gets the
// same answer from growth.stet. A cross-section says which lanes the passing train's route is on,
// so each further lane can double their number, while width alone hardly slows the other search.
// Seven is enough for six lines and a crossover between two of them. README.md and the tests of
// wide yards count on this number.
internal const max_lanes = 7

// More room would help a train to shunt, but its place can't have a track to spare. So a measure of
// shunting is also kept with each end's `spare` added. If such a sum is above 0, then no amount of
// room would do.
internal type Basis = plain | with_first | with_last

// The waiting train's way in to its place, and its way out.
internal type Journey = arrival | departure

// All but the first three are in metres. placing.stet explains the last two.
internal type Measure =
  | zero
  | reversals            // those beyond what's allowed, in the whole plan
  | turnouts             // the passing train's left or right branches, beyond what's allowed
  | too_short            // the room that the waiting place lacks
  | spare_first          // above 0 if it would hold the train without its first track
  | spare_last           // the same for its last, whose room is only taken off once it's known
  | cannot_reverse       // the most room that the passing train has lacked for a reversal
  | cannot_shunt(Basis)  // the most room that the waiting train has lacked, to get in or out
  | behind(lane: Int)    // the room that the passing train would lack, if it drew west from here
  | ahead(lane: Int)     // the room that it still needs, as it draws east to reverse
  | to_exit(Basis, Journey, turn: Int)
  | to_clear(Basis, Journey, turn: Int)

// The values lie in this order. The turns come last, since their number varies from sweep to sweep.
// - the measures from `zero` to `cannot_reverse`
// - `cannot_shunt` on each basis
// - `behind` for each lane, and then `ahead` for each
// - for each turn, and each journey within it, `to_exit` on each basis and then `to_clear` on each
const first_cannot_shunt = 7
const first_behind = first_cannot_shunt + Basis.all.size
const first_ahead = first_behind + max_lanes
const first_turn = first_ahead + max_lanes
const values_per_journey = 2 * Basis.all.size
const values_per_turn = Journey.all.size * values_per_journey

// Its position among the values.
internal fn Measure.index(self) -> Int {
  match self {
    :zero => 0
    :reversals => 1
    :turnouts => 2
    :too_short => 3
    :spare_first => 4
    :spare_last => 5
    :cannot_reverse => 6
    :cannot_shunt(basis) => first_cannot_shunt + Int(basis)
    :behind(lane) => first_behind + lane
    :ahead(lane) => first_ahead + lane
    :to_exit(basis, journey, turn) => first_of(turn, journey) + Int(basis)
    :to_clear(basis, journey, turn) => first_of(turn, journey) + Basis.all.size + Int(basis)
  }
}

fn first_of(turn: Int, journey: Journey) -> Int {
  first_turn + values_per_turn * turn + values_per_journey * Int(journey)
}

// An amount for each measure.
internal type Values = List<Int>

// The value of a measure that doesn't apply. No sum of lengths brings it anywhere near 0.
internal const nothing = -(1 << 60)

// The values before anything is wrong, with space for turns from 0 to `last_turn`.
internal fn blank(last_turn: Size) -> Values {
  var values = List.filled(first_turn + values_per_turn * (last_turn + 1), nothing)
  values[Measure.zero.index()] = 0
  values
}

internal data Sum { index: Int, added: Int }

fn Sum.value(self, values: [Int]) -> Int { values[@index] + @added }

internal fn Measure.plus(self, added: Int) -> Sum { Sum { index: @index(), added } }

internal fn constant(amount: Int) -> Sum { Measure.zero.plus(amount) }

// The least of some sums.
internal type Term = List<Sum>

fn value_of(term: [Sum], values: [Int]) -> Int {
  var least = Int.max_value()
  for sum in term { least = min(least, sum.value(values)) }
  least
}

// A measure becomes the greatest of the terms, or `nothing` if there are none.
internal data Change { index: Int, terms: List<Term> }

internal fn Measure.becomes_worst_of(self, take terms: List<Term>) -> Change {
  Change { index: @index(), terms }
}

internal fn Measure.becomes(self, sum: Sum) -> Change { @becomes_worst_of([[sum]]) }

internal fn Measure.gains(self, amount: Int) -> Change { @becomes(@plus(amount)) }

// The changes are made all at once, and no two may be to the same measure.
internal fn apply(changes: [Change], values: [Int]) -> Values {
  var after = copy values
  for change in changes {
    var greatest = nothing
    for term in change.terms { greatest = max(greatest, value_of(term, values)) }
    after[change.index] = greatest
  }

  after
}

internal data Bound { index: Int, amount: Int }

// Each of some measures is at least so much.
internal data Floors { bounds: List<Bound> = [] }

// Each of some measures is at most so much.
internal data Ceilings { bounds: List<Bound> = [] }

internal fn Floors.admit(self, values: [Int]) -> Bool {
  @bounds.all(bound => values[bound.index] >= bound.amount)
}

internal fn Ceilings.admit(self, values: [Int]) -> Bool {
  @bounds.all(bound => values[bound.index] <= bound.amount)
}

// Whether these admit all that the others do.
internal fn Floors.cover(self, others: Floors) -> Bool {
  @bounds.all(
    own => others.bounds.any(other => other.index == own.index and other.amount >= own.amount)
  )
}

// Raises these floors until all that they admit is on or above `after`, once it has been changed.
// That has to be so of `values`, and these floors go on admitting it.
internal fn Floors.lead_to(edit self, after: Floors, changes: [Change], values: [Int]) {
  for bound in after.bounds {
    change = changes.first_where(each => each.index == bound.index) else {
      tighten(edit @bounds, bound, (a, b) => max(a, b))
      continue
    }

    term = change.terms.max_by(each => value_of(each, values)) else panic("a term is on the floor")
    for sum in term {
      tighten(edit @bounds, bound.before(sum), (a, b) => max(a, b))
    }
  }
}

// Ceilings that only admit what's on or under these, once it has been changed. That has to be so of
// `values`, and they admit it.
internal fn Ceilings.before(self, changes: [Change], values: [Int]) -> Ceilings {
  var bounds = List<Bound>()
  for bound in @bounds {
    change = changes.first_where(each => each.index == bound.index) else {
      tighten(edit bounds, bound, (a, b) => min(a, b))
      continue
    }

    for term in change.terms {
      sum = term.min_by(each => each.value(values)) else panic("a term has a sum")
      tighten(edit bounds, bound.before(sum), (a, b) => min(a, b))
    }
  }

  Ceilings { bounds }
}

fn Bound.before(self, sum: Sum) -> Bound { Bound { index: sum.index, amount: @amount - sum.added } }

fn tighten(edit bounds: List<Bound>, added: Bound, tighter: fn(Int, Int) -> Int) {
  if added.index == Measure.zero.index() { return }
  if edit bounds.first_where(bound => bound.index == added.index) is some(bound) {
    bound.amount = tighter(bound.amount, added.amount)
  } else {
    bounds.push(added)
  }
}

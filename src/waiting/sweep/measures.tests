import random { Rng }

const some_measures: List<Measure> = [:reversals, :turnouts, :too_short, :spare_first]

fn random_values(edit rng: Rng) -> Values {
  var values = blank(0)
  for measure in some_measures { values[measure.index()] = rng.between(-4, 4) }
  values
}

fn random_sum(edit rng: Rng) -> Sum {
  measure: Measure = if rng.chance(0.2) { :zero } else { some_measures[rng.below(4)] }
  measure.plus(rng.between(-3, 3))
}

fn random_changes(edit rng: Rng) -> List<Change> {
  rng.sample(some_measures, rng.below(5)).map(measure => {
    terms = List.filled_by(
      rng.between(1, 2),
      _ => List.filled_by(rng.between(1, 2), _ => random_sum(edit rng)),
    )
    measure.becomes_worst_of(terms)
  })
}

// Bounds on a few measures, each a little below (-1) or above (1) its value.
fn bounds_near(edit rng: Rng, values: [Int], side: Int) -> List<Bound> {
  rng.sample(some_measures, rng.below(3)).map(measure => {
    Bound { index: measure.index(), amount: values[measure.index()] + side * rng.below(4) }
  })
}

test "each measure has a position of its own" {
  var all = some_measures + [:zero, :spare_last, :cannot_reverse]
  for lane in 0..max_lanes { all.extend([:behind(lane), :ahead(lane)]) }
  for basis in Basis.all {
    all.push(:cannot_shunt(basis))
    for turn in 0..=2 {
      for journey in Journey.all {
        all.extend([:to_exit(basis, journey, turn), :to_clear(basis, journey, turn)])
      }
    }
  }

  expect all.map(measure => measure.index()).sorted() == List.filled_by(blank(2).size, i => i)
}

test "changes are made at once, each to the greatest of its least sums" {
  (a, b) = (Measure.reversals, Measure.turnouts)
  values = apply([a.becomes(constant(1)), b.becomes(constant(5))], blank(0))
  after = apply([a.gains(9), b.becomes_worst_of([[constant(2)], [a.plus(2), b.plus(0)]])], values)
  expect (after[a.index()], after[b.index()]) == (10, 3)
  expect apply([a.becomes_worst_of([])], values)[a.index()] == nothing
}

test "all that's above the earlier floors ends above the later ones, by either change" (seed: u32) {
  var rng = random.new(seed), before = Floors {}, steps = List<(List<Change>, Floors)>()
  values = random_values(edit rng)
  for _ in 0..2 {
    changes = random_changes(edit rng)
    after = Floors { bounds: bounds_near(edit rng, apply(changes, values), -1) }
    before.lead_to(after, changes, values)
    steps.push((changes, after))
  }

  expect before.admit(values)
  for _ in 0..50 {
    other = random_values(edit rng)
    if before.admit(other) {
      expect steps.all(((changes, after)) => after.admit(apply(changes, other)))
    }
  }
}

test "all that's under the earlier ceilings ends under the later ones" (seed: u32) {
  var rng = random.new(seed)
  (values, changes) = (random_values(edit rng), random_changes(edit rng))
  after = Ceilings { bounds: bounds_near(edit rng, apply(changes, values), 1) }
  before = after.before(changes, values)
  expect before.admit(values)
  for _ in 0..50 {
    other = random_values(edit rng)
    if before.admit(other) { expect after.admit(apply(changes, other)) }
  }
}

test "floors cover those that are higher, or on more measures" {
  floors = Floors { bounds: [Bound { index: 1, amount: 5 }] }
  expect floors.cover(Floors {
    bounds: [Bound { index: 2, amount: 0 }, Bound { index: 1, amount: 5 }],
  })

  expect not floors.cover(Floors { bounds: [Bound { index: 1, amount: 4 }] })
  expect not floors.cover(Floors { bounds: [Bound { index: 2, amount: 9 }] })
}

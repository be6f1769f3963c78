import ./helpers { ids }
import ./tracing

// Writes each loop as its long road, its short road and its verdict.
fn loops_in(sketch: Str, longer: Metres, shorter: Metres) -> List<Text> {
  railway = tracing.read(sketch)
  find(railway, Trains { longer, shorter }).map(found => {
    roads = [found.long_road, found.short_road].map(road => railway.names(road).join(" "))
    "{roads.join(" / ")}: {found.verdict.name}"
  })
}

test "who may wait depends on who fits, to the metre" {
  sketch = `
          /--[Loop 900m]--\
    -----/----[Main 950m]--\-----
    `
  expect loops_in(sketch, 950, 900) == ["Main / Loop: both_wait"]
  expect loops_in(sketch, 950, 901) == ["Main / Loop: either_waits"]
  expect loops_in(sketch, 951, each(900, 950)) == ["Main / Loop: shorter_waits"]
  expect loops_in(sketch, 951, 951) == ["Main / Loop: too_short"]
}

test "a road goes on past a siding's switch, and the siding doesn't count" {
  sketch = `
                   /--[Siding 2000m]--
                  /
       /-[A 500m]/--[B 500m]--\
      /                        \
    -/---------[Main 100m]------\--
    `
  expect loops_in(sketch, 1000, 1000) == ["A B / Main: either_waits"]
  expect loops_in(sketch, 1001, 1001) == ["A B / Main: too_short"]
}

test "every two roads of a yard make a loop" {
  sketch = `
    --\--[A 700m]----\
       \--[B 800m]----\
        \--[C 900m]----\--
    `
  expect loops_in(sketch, 900, 800)
    == ["T2 B / A: shorter_waits", "T2 C / A T3: either_waits", "C / B T3: both_wait"]
}

test "where each road has a choice of tracks, the ones with room are taken" {
  (first, second) = each((100, 900), (900, 100))
  (third, fourth) = each((100, 800), (800, 100))
  sketch = `
             /-[A 111m]-\
            /            \
        /--/---[B 222m]---\--\
    ----                      ----
        \--\---[C 333m]---/--/
            \            /
             \-[D 444m]-/
    `
  labeled = sketch
    .replace("111", "{first}")
    .replace("222", "{second}")
    .replace("333", "{third}")
    .replace("444", "{fourth}")
  expect loops_in(labeled, 900, 800)[0].ends_with("both_wait")
}

test "roads that cross each other aren't a loop" {
  sketch = `
       /--[A 900m]--\ /--\
    ---              X    ---
       \--[B 900m]--/ \--/
    `
  expect loops_in(sketch, 100, 100).is_empty()
}

test "two crossovers make a loop" {
  opposite = `
    --\----[Up 900m]----/--
    ---\--[Down 800m]--/---
    `
  alike = `
    --\----[Up 900m]----\--
    ---\--[Down 800m]----\-
    `
  expect loops_in(opposite, 900, 800) == ["Up / T3 Down T4: both_wait"]
  expect loops_in(alike, 900, 800) == ["Up T5 / T3 Down: both_wait"]
}

// The search only proposes good loops, so this tries the check on bad ones.
test "the check refuses roads that don't join the two switches, or that share a track" {
  railway = tracing.read(`
        /--[A 900m]--\       /--[C 700m]--\
    ---/---[B 800m]---\-----/---[D 600m]---\---
    `)
  trains = Trains { longer: 900, shorter: 800 }
  [good, next] = find(railway, trains) else panic("there are two loops")
  expect good.is_sound(railway, trains)

  bad = each(
    Loop { ..good, west: next.west },
    Loop { ..good, east: next.east },
    Loop { ..good, short_road: [], verdict: :either_waits },
    Loop { ..good, short_road: ids(railway, "D"), verdict: :either_waits },
    Loop { ..good, short_road: good.long_road },
    Loop {
      ..good,
      long_road: good.short_road,
      short_road: good.long_road,
      verdict: :shorter_waits,
    },
    Loop {
      ..good,
      east: next.east,
      long_road: ids(railway, "A T2 C"),
      short_road: ids(railway, "B T2 D"),
    },
    Loop { ..good, verdict: :either_waits },
  )
  expect not bad.is_sound(railway, trains)
}

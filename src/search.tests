import ./helpers { trip, written }
import ./tracing

fn way(sketch: Str, from: Str, to: Str, train: Metres) -> Text? {
  railway = tracing.read(sketch)
  written(railway, try best_route(railway, trip(railway, from, to, train)))
}

test "a through train keeps to the straight road, and needn't fit anywhere" {
  sketch = `
               /--[Loop 900m]--\
    West -----/----[Main 950m]--\----- East
    `
  expect way(sketch, "West", "East", 5000) == "T1 Main T2"
  expect way(sketch, "East", "Loop", 900) == "T2 Loop"
  expect way(sketch, "East", "Loop", 901) is none
  expect way(sketch, "Loop", "West", 901) is none

  // Nothing says how much room there is beyond an open end.
  expect way(sketch, "Loop", "Main", 1) is none
}

test "fewer branches to a side count for more than fewer tracks" {
  sketch = `
             /-----------[Cut 90m]----------\
            /                                \
    West --/--[A 90m]--\--[B 90m]--\--[C 9m]--\-- East
                        \---        \---
    `
  expect way(sketch, "West", "East", 1) == "T1 A B C T4"
}

test "of two ways with as many branches to a side, the one with fewer tracks is taken" {
  sketch = `
                     /---
           /-[A 9m]-/--[B 9m]-\
    West --                    -- East
           \------[C 9m]------/
    `
  upside_down = `
           /------[C 9m]------\
    West --                    -- East
           \-[A 9m]-\--[B 9m]-/
                     \---
    `
  expect way(each(sketch, upside_down), "West", "East", 1) == "T1 C T3"
}

const fork = `
  -[A 900m]-\           /-[Spur 400m]-
  -[B 900m]--\-[N 300m]/--[Far 200m]--
  `

test "a train draws forward as far as it has to, and no farther" {
  expect way(fork, "A", "B", 300) == "A N | N B"
  expect way(fork, "A", "B", each(301, 500)) == "A N Far | Far N B"
  expect way(fork, "A", "B", each(501, 700)) == "A N Spur | Spur N B"
  expect way(fork, "A", "B", 701) is none
}

test "the longest train that can make a trip is found" {
  railway = tracing.read(fork + "\n\n-[Apart 900m]-")
  expect longest_train(railway, trip(railway, "A", "B", 1_000_000_000)) == 700
  expect longest_train(railway, trip(railway, "A", "B", 1)) == 1
  expect longest_train(railway, trip(railway, "A", "Apart", 800)) is none
}

test "names that differ in case are different places" {
  expect way("up -[UP 9m]- Up", "UP", "Up", 9) == "UP"
  expect way("up -[UP 9m]- Up", "up", "Up", 10) == "UP"
}

test "a zigzag takes two reversals" {
  sketch = `
    -[Upper 400m]--\-------- Top
                    \
    Foot ------------\--[Lower 500m]-
    `
  expect way(sketch, "Foot", "Top", 400) == "T1 Lower | Lower T3 Upper | Upper T2"
  expect way(sketch, "Foot", "Top", 401) is none
}

test "no reversal helps a train to change track at a crossing" {
  sketch = `
    -[A 90m]-\ /-[B 90m]-
              X
    -[C 90m]-/ \-[D 90m]-
    `
  expect way(sketch, "A", "D", 1) == "A D"
  expect way(sketch, "A", each("B", "C"), 1) is none
}

// Draws random lines that have many waiting places, for the tests of both searches.
import random { Rng }

// Two lines with crossovers of every kind between them, so that there are many ways to weave.
pub fn double_line(edit rng: Rng) -> Text {
  var rows: List<Text> = ["UW ", "   ", "DW "]
  longest = rng.between(1, 9)
  crossovers = [[`\--`, ` \ `, `--\`], [`--/`, ` / `, `/--`], [`\-/`, ` X `, `/-\`]]
  for section in 0..rng.between(4, 8) {
    if section > 0 {
      for i, marks in crossovers[rng.below(3)] { rows[i].add(marks) }
    }

    rows[1].add("        ")
    for i in [0, 2] {
      rows[i].add(if rng.chance(0.2) { "--------" } else { "--[{rng.between(1, longest)}m]--" })
    }
  }

  "{rows[0]} UE\n{rows[1]}\n{rows[2]} DE"
}

# Notes

## Open questions
None.

## Rules that must always hold
Comments in src/routes.stet, src/loops.stet and src/plans.stet cite these by number.

1. No route makes the sharp turn between a switch's two branches.
2. No route changes track at a plain crossing.
3. A train reverses, waits, starts or stops only where its whole length fits.
4. Routes that share any track or crossing are always listed as conflicting.
5. Two trains are never told to pass on roads that share a track or a crossing.
6. If there's a route, or a plan with at most one wait, one is found, with no more reversals than it
   needs. A search never gives up to save time.
7. A drawing that's unclear is refused, with its line and column.
8. A route runs between the places that were asked for, and a loop's roads between its two switches.
9. With the switches set as printed, a train takes the printed tracks. With `--brief`, that's given
   that every switch that can lies straight as the printout begins, and its routes are worked one at
   a time, in any order.
10. No switch moves under a train, whether it's running, reversing or waiting.
11. Two trains are never told that they can pass where either couldn't come in from its side or get
    clear on the other. A loop that has an open end or room enough on both sides is never called a
    dead end.
12. No step of a plan takes a train onto a track or crossing where the other stands, or out by an end
    where the other has yet to come in.
13. `--brief` never leaves out a `left` or a `right`, and never changes which route or plan is chosen,
    or which conflicts are listed.

## Other rules
SPEC.md and README.md give the rest.

### Sketches
- Names are unique in a sketch, and their case matters.
- An open end's name is one word that starts with a letter, other than `X`, with at most one space
  between it and the line. A label's name can't hold `:`, `[` or `#`.
- A label that's cut off by a `#` is refused at the `#` if a `]` follows on that line. Any other
  unclosed label is refused at its `[`.
- A track has at most one label. Lengths run from 1 m to 1,000,000,000 m.
- Even a comment has to be UTF-8, and U+FFFD is taken as a sign that a sketch wasn't.
- Lines end with LF or CR LF. Any other line ending is refused, even in a comment.
- Columns are counted as on a screen, so a wide character takes two. An emoji whose width differs
  between screens, such as one with a skin tone, is refused outside comments.
- Any mark other than `-`, `/`, `\` and `X`, such as `|`, is refused.
- Along a ladder, the diagonal is the straight branch. Two branches that both bend the same way are
  still left and right of each other.
- These drawings are refused as unclear:
  - a three-way switch, or two switches on one character or side by side in a line
  - a slash that leads nowhere, or points at a label or the other kind of slash
  - a slash that carries on along its own row and also points into the middle of the next row's line,
    unless the diagonal goes on beyond that line
  - slashes side by side in a line, or diagonals that cross with no `X`
  - two crossings side by side as `XX`, which is read as a word
  - a single dash that overshoots a bend
  - a bend that's drawn twice over in one column, as when one slash is directly above the other

### Routes
- Of the routes with the fewest reversals, the one that takes the fewest left or right branches is
  chosen, and then the one with the fewest tracks. Drawing forward to reverse isn't counted in those,
  and nor is it when `meet` compares plans.
- A train may stand across switches and crossings. The room at the switch itself counts as nothing.
- To reverse, a train draws forward only until it fits, and goes straight on if there's room that way.
- A train that starts in a track may leave by either end.
- A train of any length may come or go by an open end, but the line beyond gives no room to reverse.
- A route includes the tracks where it starts, reverses and stops, so those can conflict too. Only
  each request's best route is compared: another isn't sought to avoid a conflict.
- A route from a place to itself is refused.

### Loops
- A loop is any two switches with two roads between them that share no track or crossing. Each such
  pair is listed once, with the two roads that suit the trains best. So the list grows quickly on a
  line with many crossovers.
- If only one of the trains fits in a loop, the report says that it's the one to wait, so it has to
  arrive first.
- Roads that cross each other aren't a loop, even if both trains could wait clear of the crossing. Nor
  is a dead-end siding that a train could back into. `meet` may use either.

### Plans
- To get into or out of a waiting place of several tracks, a train may reverse while it's still on
  some of them, as often as it has to. It then draws forward along those tracks, straight or not.
- In step 3, branches and tracks are counted from the train's front, as after a reversal.
- If a train could come to its waiting place from either side, and the plans are otherwise as good,
  the better route for step 1 decides, and then the better one for step 3.
- `--at` may name a track with no label, or the track that leads to a trip's open end. With `--at`, a
  plan always has a wait, even if the trains could do without.

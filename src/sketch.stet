// Reads the characters of a sketch: the marks that draw track, the labels on it and the names of
// its open ends. It doesn't work out what's joined to what.
import unicode

// The upper bound keeps sums of lengths far from overflow.
pub type Metres = Int where 1 <= it <= 1_000_000_000

// A position on the screen, counted from 0. Cells are ordered from west to east.
pub data Cell { column: Int, row: Int }

pub Cell is Ordered

pub fn Cell.moved(self, east: Int, down: Int) -> Cell {
  Cell { column: @column + east, row: @row + down }
}

// `label` is any cell from a label's `[` to its `]`, all of which is track.
pub type Mark = dash | slash | backslash | cross | label

// `at` and `last` are the cells of its brackets.
pub data Label { at: Cell, last: Cell, name: Text?, usable: Metres }

// A word outside any label. `last` is its last cell.
pub data Word { at: Cell, last: Cell, text: Text }

pub data Sketch { marks: Map<Cell, Mark>, labels: List<Label>, words: List<Word> }

pub table Problem  | message: Str {
  not_utf8         | "this isn't UTF-8, so its columns can't be counted: save the sketch as UTF-8"
  odd_line_end     | "end each line with LF or CR LF"
  tab              | "a tab has no fixed width, so use spaces"
  unsure_width     | "screens differ over how wide this emoji is, so leave it out"
  unknown_mark     | "track is drawn with - / \\ and X, and a name starts with a letter"
  unclosed_label   | "this label has no ]"
  comment_in_label | "# begins a comment, even inside a label"
  bad_length       | "a label ends with 1 to 1000000000 whole metres, as in [Loop 900m]"
  bad_name         | "a name can't hold : or [, or anything unprintable"
  soft_hyphen      | "U+00AD is invisible, so delete it or retype the label"
  zero_width_space | "U+200B is invisible, so delete it or retype the label"
  word_joiner      | "U+2060 is invisible, so delete it or retype the label"
  byte_order_mark  | "U+FEFF is invisible, so delete it or retype the label"
  loose_slash      | "this slash leads nowhere: it has to join track at both ends"
  cannot_join      | "this slash points at a label or at the other kind of slash, and can't join it"
  may_join         | "it's unclear if this slash joins the line that it points at: leave a row between"
  bad_cross        | "an X needs track at its four corners, and no dash beside it"
  crowded_slashes  | "put a dash between slashes that stand in the same line"
  hidden_crossing  | "two tracks cross between characters here: draw the crossing with an X"
  unclear_junction | "this is neither a switch with two branches nor a plain crossing"
  close_switches   | "this may be a crossing that's out of line: straighten it, or add a dash"
  overhang         | "this dash overshoots the bend: remove it, or make it longer for a siding"
  doubled_bend     | "this bend is drawn twice over: make each slash point at the other"
  stray_word       | "a word names the one line end that it's next to: on a track, write [Name 900m]"
  loose_label      | "a label stands in its track, as in ---[Loop 900m]---"
  second_label     | "this track already has a label"
  repeated_name    | "this name is used twice"
}

pub data Mistake { at: Cell, problem: Problem }

// A character and the columns that it takes, which are two for a wide one and none for an accent.
pub data Glyph { char: Char, column: Int, width: Int }

// Returns a line's characters, up to any comment.
pub fn glyphs(line: Str) -> List<Glyph> {
  var found = List<Glyph>(), column = 0
  for char in line.cut('#').0.chars {
    width = unicode.char_width(char)
    found.push(Glyph { char, column, width })
    column += width
  }

  found
}

// What's left of bytes that weren't UTF-8. Even in a comment it casts doubt on the names, since
// some text in another encoding passes for UTF-8 of another width.
const lost_character = "\u{fffd}"

// An editor may begin a new line at any of these, where a comment would otherwise run on.
const odd_line_ends: List<Text> = ["\r", "\u{b}", "\u{c}", "\u{85}", "\u{2028}", "\u{2029}"]

pub fn read(text: Str) -> Sketch {
  var sketch = Sketch { marks: Map(), labels: [], words: [] }
  for row, line in text.lines() {
    refuse_any(line, row, lost_character, :not_utf8)
    for ending in odd_line_ends { refuse_any(line, row, ending, :odd_line_end) }
    (drawn, comment) = line.cut('#')
    check_widths(drawn, row)
    all = glyphs(line)
    var done = 0
    while done < all.size { done += sketch.read_token(all[done..], comment else "", row) }
  }

  sketch
}

// Fails if this text is anywhere in the line, including its comment.
fn refuse_any(line: Str, row: Int, unwanted: Str, problem: Problem) {
  (before, some(_)) = line.cut_text(unwanted) else return
  fail Mistake { at: Cell { column: unicode.display_width(before), row }, problem }
}

// Some screens show an emoji of several characters as one picture, and others show each of them.
fn check_widths(drawn: Str, row: Int) {
  if drawn.bytes.is_ascii() { return }

  var column = 0
  for seen in unicode.graphemes(drawn) {
    width = unicode.display_width(seen)
    if width != seen.char_list().sum(unicode.char_width) {
      fail Mistake { at: Cell { column, row }, problem: :unsure_width }
    }

    column += width
  }
}

// Reads what `rest` begins with, and returns how many glyphs that took.
fn Sketch.read_token(edit self, rest: [Glyph], comment: Str, row: Int) -> Int {
  first = rest[0].char
  at = Cell { column: rest[0].column, row }
  if first == ' ' { return 1 }
  if first == '\t' { fail Mistake { at, problem: :tab } }

  if first == '[' {
    close = rest.find_where(glyph => glyph.char == ']') else fail unclosed(rest, comment, row)
    refuse_invisible(rest[1..close], row)
    last = Cell { column: rest[close].column, row }
    @labels.push(read_label(spell(rest[1..close]), at, last))
    for column in at.column..=last.column { @marks[Cell { column, row }] = :label }
    return close + 1
  }

  word_size = rest.find_where(glyph => not is_in_word(glyph.char)) else rest.size
  if unicode.is_letter(first) and not (first == 'X' and word_size == 1) {
    end = rest[word_size - 1]
    last = Cell { column: end.column + end.width - 1, row }
    @words.push(Word { at, last, text: standard_name(spell(rest[..word_size])) })
    return word_size
  }

  @marks[at] = mark_for(first) else fail Mistake { at, problem: :unknown_mark }
  1
}

// Says what's wrong with a label that runs on to the end of its line, or to the comment there.
fn unclosed(label: [Glyph], comment: Str, row: Int) -> Mistake {
  at = Cell { column: label[0].column, row }
  if not comment.has(']') { return Mistake { at, problem: :unclosed_label } }

  Mistake { at: at.moved(label.sum(glyph => glyph.width), 0), problem: :comment_in_label }
}

// Two names that differed by one of these would look the same. Some scripts need other joiners.
table invisible(char: Char) -> Problem? {
  '\u{ad}'   => :soft_hyphen
  '\u{200b}' => :zero_width_space
  '\u{2060}' => :word_joiner
  '\u{feff}' => :byte_order_mark
  else       => none
}

fn refuse_invisible(label: [Glyph], row: Int) {
  for glyph in label {
    problem = invisible(glyph.char) else continue
    fail Mistake { at: Cell { column: glyph.column, row }, problem }
  }
}

table mark_for(char: Char) -> Mark? {
  '-'  => :dash
  '/'  => :slash
  '\\' => :backslash
  'X'  => :cross
  else => none
}

fn is_in_word(char: Char) -> Bool {
  unicode.is_letter(char)
    or char is '0'..='9' | '_'
    or unicode.category(char).label.starts_with("M")
}

fn spell(run: [Glyph]) -> Text {
  var text = ""
  for glyph in run { text.push_char(glyph.char) }
  text
}

// Gives a name one spelling, however its accents and spaces were typed.
pub fn standard_name(typed: Str) -> Text { unicode.nfc(unicode.words(typed).join(" ")) }

// The unit is required, or [Road 2] would be a road that's two metres long.
fn read_label(inside: Str, at: Cell, last: Cell) -> Label {
  if inside.chars.any(char => char is ':' | '[' or char.is_unsafe_to_print() or char == '\t') {
    fail Mistake { at, problem: :bad_name }
  }

  bad_length = Mistake { at, problem: :bad_length }
  without_unit = inside.trim().strip_suffix("m") else fail bad_length
  var words = without_unit.words().list()
  digits = words.pop() else fail bad_length
  number = digits.parse_digits(10) else fail bad_length
  usable = Metres.of(number) else fail bad_length
  name = standard_name(words.join(" "))
  Label { at, last, name: if name.is_empty() { none } else { name }, usable }
}

// The game writes a query after each frame, and the terminal's answer says that it has shown that
// frame. This module makes the queries, and picks the answers out from among the keys.
//
// A query moves the hidden cursor to a place that stands for the frame's number, and asks where the
// cursor is. So an answer names its frame, and one that's lost does no lasting harm. tui has its
// own way to do this, but term_ui doesn't offer it.

// The places begin on the second row, since an answer about the first reads as F3.
const first_row = 2
const rows = 8
const columns = 32
const places = rows * columns

const escape = 0x1b
const longest_answer = "\x1b[9;32R".size

// Returns what to write after the frame, or none if a terminal of this size couldn't answer it.
pub fn for_frame(frame: Size, size: (Int, Int)) -> Text? {
  if size.0 < columns or size.1 < first_row + rows - 1 { return none }
  place = frame % places
  "\x1b[{first_row + place / columns};{1 + place % columns}H\x1b[6n"
}

// Returns the latest of the frames that have been drawn which this could be the answer for.
fn frame_of(answer: [u8], drawn: Size) -> Size? {
  position = try (try answer.strip_prefix("\x1b[")).strip_suffix("R")
  (row_digits, some(column_digits)) = position.cut(';') else return none
  (row, column) =
    (try row_digits.parse_digits(10) - first_row, try column_digits.parse_digits(10) - 1)
  if not (0 <= row < rows and 0 <= column < columns) { return none }
  Size.of(drawn - (drawn - (row * columns + column)).floor_mod(places))
}

// `sequence` is the start of what has been read since the last Esc.
pub type AnswerReader { sequence: List<u8> = [] }

pub fn AnswerReader.new() -> AnswerReader { AnswerReader {} }

// Returns the keys in the input, and the frame that its last answer names. An answer that's split
// between two reads is left among the keys as well, where term_ui ignores it.
pub fn AnswerReader.sift(edit self, input: [u8], drawn: Size) -> (List<u8>, Size?) {
  var keys = List<u8>(), answered: Size? = none
  for byte in input {
    keys.push(byte)
    if byte == escape { @sequence.clear() }
    if @sequence.size == longest_answer { continue }
    @sequence.push(byte)
    answered = frame_of(@sequence, drawn) else continue
    if keys.size >= @sequence.size { keys.truncate(keys.size - @sequence.size) }
  }

  (keys, answered)
}

// Asks the terminal to confirm a frame, and picks its answers out from among the keys.
//
// A request moves the hidden cursor to a place that stands for the frame's number, and asks where
// the cursor is. So an answer names its frame, and one that's lost does no lasting harm. term_ui
// doesn't offer tui's own receipts.

// The places begin on the second row, since an answer about the first reads as F3.
const first_row = 2
const rows = 8
const columns = 32
const places = rows * columns

const escape = 0x1b
const longest_answer = "\x1b[9;32R".size

// Returns what to write after the frame, or none if a terminal of this size couldn't answer it.
pub fn request(frame: Size, size: (Int, Int)) -> Text? {
  if size.0 < columns or size.1 < first_row + rows - 1 { return none }
  place = frame % places
  "\x1b[{first_row + place / columns};{1 + place % columns}H\x1b[6n"
}

// Returns the latest of the frames that have been drawn which this could be the answer for.
fn frame_of(answer: [u8], drawn: Size) -> Size? {
  position = try (try answer.strip_prefix("\x1b[")).strip_suffix("R")
  (row_digits, some(column_digits)) = position.cut(';') else return none
  (row, column) =
    (try row_digits.parse_digits(10) - first_row, try column_digits.parse_digits(10) - 1)
  if not (0 <= row < rows and 0 <= column < columns) { return none }
  Size.of(drawn - (drawn - (row * columns + column)).floor_mod(places))
}

// `sequence` is the start of what has been read since the last Esc.
pub type AnswerReader { sequence: List<u8> = [] }

pub fn AnswerReader.new() -> AnswerReader { AnswerReader {} }

// Returns the keys in the input, and the last frame that it confirms. An answer that's split
// between two reads is left among the keys as well, where term_ui ignores it.
pub fn AnswerReader.sift(edit self, input: [u8], drawn: Size) -> (List<u8>, Size?) {
  var keys = List<u8>(), confirmed: Size? = none
  for byte in input {
    keys.push(byte)
    if byte == escape { @sequence.clear() }
    if @sequence.size == longest_answer { continue }
    @sequence.push(byte)
    confirmed = frame_of(@sequence, drawn) else continue
    if keys.size >= @sequence.size { keys.truncate(keys.size - @sequence.size) }
  }

  (keys, confirmed)
}

import extra/tui

fn answer_to(frame: Size, size: (tui.Dimension, tui.Dimension) = (80, 24)) -> Text? {
  var pane = tui.Pane.new(size.0, size.1, 0)
  answer = pane.push(try for_frame(frame, size))
  expect pane.frame(0).text().is_blank()
  answer
}

test "an answer names its frame, on any terminal that's asked" (frame: u32, later: u8) {
  size: (tui.Dimension, tui.Dimension) = each((80, 24), (32, 9), (31, 9), (32, 8), (80, 1))
  answer = answer_to(frame, size)
  expect (answer is none) == (size.0 < 32 or size.1 < 9)
  var reader = AnswerReader()
  (keys, answered) = reader.sift(answer else return, Int(frame) + Int(later))
  expect keys.is_empty() and answered == Size(frame)
}

test "an answer is found among any keys, wherever a read ends" {
  answer = answer_to(300) else panic("it wasn't asked")
  key = each("w", "\x1b[A", "\x1b", "\x1b[", "\x1bP", "R", "\x1b[1;2R", "\x1b[24;80R")
  input = "{key}{answer}{key}"
  cut = each(0..=input.size)
  var reader = AnswerReader()
  (first, second) = (reader.sift(input[..cut], 302), reader.sift(input[cut..], 302))
  is_split = key.size < cut < key.size + answer.size
  expect (first.1 else second.1) == 300
  expect (first.0 + second.0).utf8_lossy() == if is_split { input } else { key.repeat(2) }
}

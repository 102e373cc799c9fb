// `beat` says whether it changes the picture, `key` draws a frame between beats, and `page` covers
// the machine and then puts it back. `answer` shows up to three frames, and answers for the last.
type Event = beat(Bool) | key | page | answer(u8)

// `frames` has the last beat that each frame is a true picture of, or none if it's of a page.
type Model {
  backlog: Backlog = Backlog(),
  beats: Int = 0,
  frames: List<Int?> = [],
  shown: Size = 0,
}

fn Model.draw(edit self, beat: Int?) {
  @frames.push(beat)
  @backlog.add_frame()
}

fn Model.answer(edit self, count: Size) {
  @shown = min(@shown + count, @frames.size)
  @backlog.note_answer(@shown)
}

test "a beat is played only within four of the screen, and always if it has caught up" (
  events: List<Event>,
) {
  now = Clock.monotonic()
  var model = Model {}
  model.draw(0)
  model.answer(1)
  for event in events {
    match event {
      :key => model.draw(model.beats)
      :answer(count) => model.answer(Int(count) % 4)
      :page => {
        model.backlog.rest()
        model.draw(none)
        model.draw(model.beats)
      }
      :beat(is_drawn) => {
        if model.backlog.take_turn(now) is not :play {
          expect model.shown < model.frames.size
          continue
        }

        model.beats += 1
        expect model.frames[model.shown - 1] is some(seen) and model.beats - seen <= 4
        if not is_drawn {
          model.frames[model.frames.size - 1] = model.beats
        } else {
          model.draw(model.beats)
        }
      }
    }
  }
}

test "a wait pauses the game once it has lasted a second, and not before" {
  start = Clock.monotonic()
  var backlog = Backlog()
  backlog.note_answer(0)
  backlog.add_frame()
  is_writing = each(false, true)
  if is_writing { backlog.start_writing(start - 50ms) }
  expect backlog.take_turn(if is_writing { start + 500ms } else { start }) is :wait
  backlog.stop_writing()
  backlog.note_answer(1)
  (waited, turn) = each((999ms, Turn.play), (1s, Turn.pause))
  expect backlog.take_turn(start + waited) == turn
}

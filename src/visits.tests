// These tests leave a career and come back to it, by running the real main on a simulated machine.
import codec
import io
import tasks
import server/scenarios { HostProcess, becomes_true, main_host, start_command }
import ./app { Progress }
import ./career_file
import ./main
import ./shift { Bookmark }
import ./trial { Outcome }
import ./watcher { Display, Watcher }

with scenarios

// One run of the game.
type Visit { process: HostProcess, display: Display = Display() }

fn Visit.new(arguments: Str) -> Visit {
  Visit { process: start_command(arguments, has_terminal: true) }
}

Visit is Watcher {
  patience = 20s

  fn type_keys(self, keys: Str) { @process.type_text(keys) }

  fn screen(edit self) -> Text {
    _ = @display.catch_up(@process.stdout_bytes())
    @display.text
  }

  fn wait(edit self, time: Duration) { _ = tasks.sleep(time) }
}

fn Visit.leave(self, way: Str) {
  match way {
    "kill" => @process.signal(:kill)
    "term" => @process.signal(:term)
    "power" => scenarios.power_loss()
    else => @type_keys(way)
  }

  expect @process.wait_for_exit(1s) is not none
}

fn Visit.expect_refusal(self, reason: Str) {
  expect @process.wait_for_exit(1s) == 1
  complaint = @process.stderr()
  expect complaint.lines().size == 1 and complaint.contains(reason)
}

fn first_visit() -> Visit {
  var visit = Visit("--career career --seed 1")
  visit.press("", "Monday   Quota $550   Till $0")
  visit
}

fn next_visit() -> Visit {
  var visit = Visit("--career career")
  visit.press("", "hidden weak joint")
  visit
}

fn sell_first_chair() -> Visit {
  var visit = first_visit()
  visit.press("\rw", "can stop at 84")
  visit.press(" ", "Rating  84 kg")
  visit.press("\r", "SOLD")
  visit
}

test "--help lists the options, and a wrong command line is refused in one line" {
  scenarios.run(main.main, autostart: false, () => {
    help = scenarios.run_command("--help")
    expect help.exit_code == 0
    expect help.stdout.contains("--seed N") and help.stdout.contains("--career FILE")
    for wrong in ["--seed x", "--seed -1", "--seed 18446744073709551616", "--fast", "--career"] {
      refusal = scenarios.run_command(wrong)
      expect refusal.exit_code == 2 and refusal.stderr.lines().size == 1
    }
  })
}

test "a sale is kept from the moment that it's shown, and an unloaded chair arrives afresh" {
  scenarios.run(main.main, autostart: false, () => {
    sell_first_chair().leave(each("kill", "power"))
    for _ in 0..2 {
      var visit = next_visit()
      visit.press("\r", "Chair 2 of 8  Zigzag chair")
      expect visit.screen().contains("Takings $84 ") and visit.screen().contains("30 s")
      visit.press("d", "25 s")
      visit.press("q", "Nothing will be lost")
      visit.leave("y")
      expect visit.process.exit_code() == 0
    }
  })
}

test "a hurried chair's sale is kept, and one that's left in a hurry is abandoned" {
  scenarios.run(main.main, autostart: false, () => {
    var visit = first_visit()
    expect visit.screen().contains("hurry the count")
    visit.press("\rw", "can stop at 40")
    visit.press(" ", "F hurries")
    visit.press("f", "hurrying for 40 kg")
    is_sold = each(true, false)
    if is_sold {
      visit.press("", "Rating  40 kg")
      visit.press("\r", "Takings $40 of $550 quota")
    }

    visit.leave("qy")
    visit = next_visit()
    visit.press("\r", if is_sold { "Takings $40 of $550 quota" } else { "ABANDONED" })
  })
}

test "a loaded chair is abandoned, however the player leaves it" {
  scenarios.run(main.main, autostart: false, () => {
    sell_first_chair().leave("kill")
    var visit = next_visit()
    visit.press("\rw", "can stop at 51")
    visit.press(" ", "Rating  50 kg")
    if each(false, true) { visit.press("s", "Load     0 kg") }
    way = each("y", "\x03", "kill", "term", "power")
    if way == "y" { visit.press("q", "This chair will be lost") }
    visit.leave(way)

    // Its verdict waits for a visit that gets past the instructions.
    next_visit().leave("q")
    visit = next_visit()
    visit.press("\r", "ABANDONED")
    screen = visit.screen().words().list().join(" ")
    expect screen.contains("Zigzag chair $ - h h h h h h Takings $84 ")
    expect screen.contains("Its weakness was a loose tenon at the foot of the post.")
    expect screen.contains("back 55 63 73 87 107 140 156 forward")
    visit.press("", "Enter move on")
    visit.press("\r", "Chair 3 of 8")
  })
}

test "a report is settled once, and the day that N starts is saved" {
  scenarios.run(main.main, autostart: false, () => {
    bookmark = Bookmark { outcomes: List.filled_by(8, at => :rated(if at == 0 { 75 } else { 90 })) }
    main_host().run_function(() => career_file.create("career", Progress { seed: 1, bookmark }))
    for _ in 0..3 {
      var visit = next_visit()
      visit.press("\r", "End of shift 1 ")
      expect visit.screen().contains("Till $77 ")
      visit.leave("q")
    }

    var visit = next_visit()
    visit.press("\rn", "of $750 quota")
    visit.leave("kill")
    visit = next_visit()
    expect visit.screen().contains("Tuesday   Quota $750   Till $77 ")
  })
}

fn all_files() -> Map<Text, List<u8>> { main_host().edit_disk((edit disk) => copy disk.files) }

test "a file that can't be played is refused in one line, and no file changes" {
  scenarios.run(main.main, autostart: false, () => {
    first_visit().leave("q")
    good = scenarios.read_file_bytes("career") else panic("nothing was saved")
    scenarios.write_file("empty", "")
    scenarios.write_file("hello", "hello")
    scenarios.write_file("half", good[..good.size / 2])
    scenarios.write_file("denied", good)
    scenarios.write_file("folder/file", good)
    main_host().edit_disk((edit disk) => disk.denied = ["denied"])
    before = all_files()
    for (arguments, reason) in [
      ("empty", "isn't a career"),
      ("hello", "isn't a career"),
      ("half", "damaged"),
      ("denied", "denied"),
      ("folder", "folder"),
      ("missing/career", "no such file"),
      ("career --seed 1", "--seed"),
    ] {
      Visit("--career {arguments}").expect_refusal(reason)
      expect all_files() == before
    }
  })
}

test "a second game is refused while the first plays on, until that's killed" {
  scenarios.run(main.main, autostart: false, () => {
    var first = sell_first_chair()
    before = all_files()
    Visit("--career career").expect_refusal("in use")
    expect all_files() == before
    first.press("", "Enter move on")
    first.press("\r", "Chair 2 of 8")
    first.press("w", "WRECKED")
    first.leave("kill")
    var next = next_visit()
    next.press("\r", "$ x h h h h h h")
  })
}

test "of games that start on one file at the same time, just one plays" {
  scenarios.run(main.main, autostart: false, () => {
    if each(false, true) { first_visit().leave("q") }
    players = simulate(only: [], () => {
      started = List.filled_by(3, _ => start_command("--career career", has_terminal: true))
      scenarios.wait(1m)
      started
    })

    expect players.count(process => process.exit_code() is none) == 1
    expect players.count(process => process.exit_code() == 1) == 2
  })
}

test "a save that fails ends the game before its outcome is shown" {
  scenarios.run(main.main, autostart: false, () => {
    var visit = first_visit()
    visit.press("\rw", "Creak!")
    before = all_files()
    main_host().edit_disk((edit disk) => disk.failing_changes = [each(0, 1)])
    expect visit.process.wait_for_exit(10s) == 1
    visit.expect_refusal("can't save")
    output = visit.process.terminal_output()
    expect not output.contains("WRECKED") and output.contains("\x1b[?1049l")
    expect all_files() == before
    visit = next_visit()
    visit.press("\r", "ABANDONED")
  })
}

// Whether the disk failed a save's write, and then the write that would have undone it.
fn was_undo_refused() -> Bool {
  Disk.write_at.calls.last_items(2).count(call => call.result is some(:failed(_))) == 2
}

// Comes back after a game that may have loaded or wrecked its first chair. `shown` is its output.
fn expect_career_to_keep(shown: Str) {
  may_be_damaged = was_undo_refused()
  var visit = Visit("--career career")
  if may_be_damaged and visit.process.wait_for_exit(1s) is not none {
    return visit.expect_refusal("the file is damaged")
  }

  visit.press("", "hidden weak joint")
  visit.press("\r", "Takings")
  header = visit.screen().lines()[0]
  if shown.contains("WRECKED") { expect header.contains(" x h h h h h h h ") }
  if shown.contains("can stop at") { expect not header.contains(" h h h h h h h h ") }
}

test "whatever fails, the file opens, and what was shown stands" {
  scenarios.run(main.main, autostart: false, () => {
    if each(false, true) { first_visit().leave("q") }
    is_new = scenarios.read_file_bytes("career") is none
    shown = simulate(() => {
      seed = if is_new { " --seed 1" } else { "" }
      process = start_command("--career career{seed}", has_terminal: true)
      _ = becomes_true(1s, () => process.terminal_output().contains("hidden weak joint"))
      process.type_text("\rw")
      _ = process.wait_for_exit(10s)
      process.signal(:kill)
      process.terminal_output()
    })

    expect_career_to_keep(shown)
  })
}

// Most of the faults in the test above come at a frame, so this one is just long enough for a save.
test "whatever fails during a save, the file opens, and what was shown stands" {
  scenarios.run(main.main, autostart: false, () => {
    var visit = first_visit()
    is_wreck = each(false, true)
    visit.press("\r", "29 s")
    if is_wreck { visit.press("w", "Load   100 kg") }
    shown = simulate(() => {
      visit.type_keys("w")
      _ = visit.process.wait_for_exit(150ms)
      visit.process.signal(:kill)
      visit.process.terminal_output()
    })

    expect_career_to_keep(shown)
  })
}

test "a save that's cut short, and can't be undone, leaves a file that's refused as damaged" {
  scenarios.run(main.main, autostart: false, () => {
    var visit = first_visit()
    visit.press("\r", "29 s")
    simulate(replay: "cut_short(file_write, 1), disk_full(write, 2)", () => {
      visit.type_keys("w")
      visit.expect_refusal("can't save")
    })

    expect was_undo_refused()
    Visit("--career career").expect_refusal("the file is damaged")
  })
}

fn contents_of(path: Str) -> List<u8> {
  scenarios.read_file_bytes(path) else panic("there's no {path}")
}

// Writes over a file in place, as `cp` does.
fn copy_over(path: Str, contents: [u8]) {
  main_host().run_function(() => {
    file = io.open_to_write("./{path}") catch e { panic("{e}") }
    file.resize(0) catch e { panic("{e}") }
    file.write_at(0, contents) catch e { panic("{e}") }
  })
}

test "what's copied over an open career is left as it is, and the next save ends the game" {
  scenarios.run(main.main, autostart: false, () => {
    var first = Visit("--career other --seed 1")
    first.press("\rw", "can stop at 40")
    first.press(" ", "Rating  40 kg")
    first.press("\r", "SOLD")
    first.leave("qy")

    var visit = Visit("--career career --seed 77")
    visit.press("\r", "29 s")
    is_career = each(true, false)
    copied = if is_career { contents_of("other") } else { List.filled(512, u8('x')) }
    copy_over("career", copied)
    visit.type_keys("w")
    visit.expect_refusal("can't save")
    expect contents_of("career") == copied
    if not is_career { return }

    visit = next_visit()
    expect visit.screen().contains("shift 1 ")
    visit.press("\r", "Takings $40 ")
  })
}

test "a career that's copied out and back plays on" {
  scenarios.run(main.main, autostart: false, () => {
    var visit = Visit("--career career --seed 77")
    visit.press("\r", "29 s")
    copy_over("career", contents_of("career"))
    visit.press("w", "can stop at")
    visit.leave("qy")
    expect visit.process.exit_code() == 0
    visit = next_visit()
    visit.press("\r", "ABANDONED")
  })
}

// What someone else may do to the file while a game has it open.
type Meddling =
  | nothing
  | put_back_first_save
  | put_career(Progress)
  | set_byte(u16, u8)
  | resize(u16)
  | remove

// Returns what's at the file's name afterward.
fn meddle(meddling: Meddling, first_save: [u8]) -> List<u8>? {
  var contents = contents_of("career")
  match meddling {
    :nothing => {}
    :put_back_first_save => contents = copy first_save
    :put_career(progress) => {
      main_host().run_function(() => career_file.create("other", progress))
      contents = contents_of("other")
    }
    :set_byte(at, byte) => contents[Int(at) % contents.size] = byte
    :resize(size) => {
      contents.truncate(Int(size) % 1024)
      contents.grow_to(Int(size) % 1024, 0)
    }
    :remove => {
      main_host().run_function(() => io.remove("career"))
      return none
    }
  }

  copy_over("career", contents)
  contents
}

test "whatever is done to the file, a save replaces only what this game last saved" (
  meddling: Meddling,
  is_loaded: Bool,
) {
  scenarios.run(main.main, autostart: false, () => {
    var visit = first_visit()
    first_save = contents_of("career")
    visit.press("\r", "Chair 1 of 8")
    if is_loaded { visit.press("w", "can stop at") }
    last_save = contents_of("career")
    left = meddle(meddling, first_save)

    // The next save is of the chair's first load, or else of its wreck.
    if left == last_save {
      visit.press("w", if is_loaded { "WRECKED" } else { "can stop at" })
      expect contents_of("career") != last_save
    } else {
      visit.type_keys("w")
      _ = visit.process.wait_for_exit(5s)
      expect scenarios.read_file_bytes("career") == left
      visit.expect_refusal("can't save")
    }
  })
}

const file_is_lost = "Quit? The career's file is gone or changed."

fn rename(from: Str, to: Str) {
  main_host().run_function(() => io.rename("./{from}", "./{to}"))
}

test "Q says that the file is gone, and Y then ends the game with one line, and writes nothing" {
  scenarios.run(main.main, autostart: false, () => {
    var visit = first_visit()
    visit.press("\r", "29 s")
    rename("career", "moved")
    before = all_files()
    size = each((80, 24), (60, 1))
    visit.process.resize(size.0, size.1)
    visit.press("q", "Quit?")
    expect visit.screen().contains(file_is_lost) and not visit.screen().contains("will be lost")
    visit.type_keys("y")
    visit.expect_refusal("the career isn't in its file")
    expect all_files() == before
  })
}

test "the player can play on from that question, and put the file back" {
  scenarios.run(main.main, autostart: false, () => {
    var visit = first_visit()
    visit.press("\r", "29 s")
    rename("career", "moved")
    visit.press("q", file_is_lost)
    visit.press("\r", "28 s")
    rename("moved", "career")
    visit.press("q", "Nothing will be lost")
    visit.leave("y")
    expect visit.process.exit_code() == 0
    visit = next_visit()
    visit.press("\r", "Chair 1 of 8")
    expect visit.screen().contains(" h h h h h h h h ")
  })
}

// Where the player is when the file is meddled with.
type Place = opening | machine | loaded_machine | pause | question | report

fn go_to(place: Place) -> Visit {
  outcomes = List.filled(if place is :report { 8 } else { 0 }, Outcome.rated(90))
  progress = Progress { seed: 1, bookmark: Bookmark { outcomes } }
  main_host().run_function(() => career_file.create("career", progress))
  var visit = next_visit()
  match place {
    :opening => {}
    :machine => visit.press("\r", "Chair 1 of 8")
    :loaded_machine => visit.press("\rw", "can stop at")
    :pause => visit.press("\rp", "hidden weak joint")
    :question => visit.press("\rq", "Nothing will be lost")
    :report => visit.press("\r", "End of shift")
  }

  visit
}

test "whatever is done to the file, Q tells the truth, and gives 0 only if the career is in it" (
  meddling: Meddling,
) {
  scenarios.run(main.main, autostart: false, () => {
    place = each(Place.all)
    var visit = go_to(place)
    last_save = contents_of("career")
    is_intact = meddle(meddling, last_save) == last_save
    before = all_files()
    if place is :machine | :loaded_machine | :pause {
      visit.press("q", "Quit?")
      expect visit.screen().contains(file_is_lost) == not is_intact
      expect visit.screen().contains("will be lost") == is_intact
    }

    visit.leave(if place is :opening | :report { "q" } else { "y" })
    expect visit.process.exit_code() == if is_intact { 0 } else { 1 }
    expect visit.process.stderr().lines().size == if is_intact { 0 } else { 1 }
    expect all_files() == before
  })
}

test "Ctrl-C and signals end the game in the usual way, even if the file is gone" {
  scenarios.run(main.main, autostart: false, () => {
    visit = go_to(each(Place.all))
    rename("career", "moved")
    (way, status) = each(("\x03", 130), ("term", 143))
    visit.leave(way)
    expect visit.process.exit_code() == status and visit.process.stderr().is_empty()
  })
}

test "a career that an earlier version saved still opens, and is left as it was" {
  scenarios.run(main.main, autostart: false, () => {
    hex = "8472304749e2dfe9ece0838ba6b2c5f4ffe0c0c35b0082d729d86d62c197241828c0a9e60101"
    progress = codec.from_hex(hex) else panic("it isn't hex")
    var saved = concat(["The Chair Testing Machine: a career\n", progress])
    saved.grow_to(508, 0)
    saved.put_be32(0x1ee07964)
    scenarios.write_file("career", saved)

    var visit = next_visit()
    expect visit.screen().contains("shift 1 ")
    expect visit.screen().contains("Monday   Quota $550   Till $0 ")
    expect contents_of("career") == saved
    visit.press("\r", "ABANDONED")
    expect visit.screen().contains("Chair 2 of 8  Zigzag chair")
    expect visit.screen().contains("Takings $40 ")
  })
}

test "putting the file back between Q and Y is in time" {
  scenarios.run(main.main, autostart: false, () => {
    var visit = first_visit()
    visit.press("\r", "29 s")
    rename("career", "moved")
    visit.press("q", file_is_lost)
    rename("moved", "career")
    visit.leave("y")
    expect visit.process.exit_code() == 0 and visit.process.stderr().is_empty()
  })
}

test "a new file at the career's name counts as changed, even with the same bytes" {
  scenarios.run(main.main, autostart: false, () => {
    var visit = first_visit()
    visit.press("\r", "29 s")
    copy_over("twin", contents_of("career"))
    rename("twin", "career")
    visit.press("q", file_is_lost)
    visit.leave("y")
    expect visit.process.exit_code() == 1
    expect visit.process.stderr()
      == "chairs: the career isn't in its file: the file has been replaced\n"
  })
}

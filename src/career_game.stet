// A game that's played as a career, and so saves itself as it goes.
//
// The file is lent to each call, since term_ui copies the game for every event, and an open file
// can't be copied.
import extra/term_ui as ui
import ./app { App, Progress }
import ./career_file { CareerFile }
import ./view

// `saved` is what the game last put in its file, and `failure` is why a save has ended the game.
pub type CareerGame { app: App, saved: Progress, pub readonly failure: LogLine? = none }
  // Until a save fails, the app is playing a career, and all of its progress has been saved.
  claim @failure is not none or @app.progress() == @saved

pub fn CareerGame.new(saved: Progress) -> CareerGame {
  CareerGame { app: App.resume(saved), saved }
}

// term_ui runs this several times for each key or timer, and paints what the last pass draws.
pub fn CareerGame.run_pass(edit self, file: CareerFile, size: (Int, Int)) {
  // Nothing is drawn until it has been saved.
  claim if view.draw called { @app.progress() == @saved }
  claim before view.draw(_, _, _) { save_changes returned _ }

  if @failure is not none { return }
  view.update(edit @app, size)
  save_changes(edit @saved, @app, file) catch e {
    @failure = "can't save the career: {e}"
    return ui.quit()
  }

  @draw(file, size)
}

fn save_changes(edit saved: Progress, app: App, file: CareerFile) {
  claim if succeeds and app.career is not none { app.progress() == saved }
  claim if saved != old saved {
    any CareerFile.save(_, last, written) returned _ { old saved == last and saved == written }
  }

  if app.progress() is some(progress) and progress != saved {
    // A signal mustn't cut a save short.
    as_cleanup(() => file.save(saved, progress))
    saved = progress
  }
}

// Fails if the career isn't in its file.
pub fn CareerGame.check(self, file: CareerFile) {
  proved require @failure is none
  claim if succeeds {
    any CareerFile.check(_, found) returned _ { @app.progress() == found }
  }

  file.check(@saved)
}

fn CareerGame.draw(self, file: CareerFile, size: (Int, Int)) {
  proved require @failure is none

  // The question says what quitting will cost only if the career has just been found in its file.
  claim before view.draw(app, _, is_file_lost) {
    if app.mode is :asking { is_file_lost == not CareerGame.check returned _ }
  }

  var is_file_lost = false
  if @app.mode is :asking {
    @check(file) catch _ { is_file_lost = true }
  }

  view.draw(@app, size, is_file_lost)
}

// loss-to-payment [FILE]
//
// Shows how a policy's terms turn each of a year's losses into its payment.
import cli
import io
import json
import screen_io { ScreenIo }
import tasks
import terminal
import time
import extra/term_ui as ui
import ./app { App }
import ./books { Books }
import ./form
import ./time_zone
import ./validity
import ./view
import ./year_file { YearFile }

// Nothing writes a file but the save that first checks what's there.
claim never uses files except [io.read, YearFile.save]

// Steps a year's property claims through a policy's terms. The year is kept in FILE, which is made
// if it's new. With no FILE, this opens an example, which isn't saved.
data Options { file: cli.File? }

Options is cli.Cli { file as "FILE" }

// How long the program has to finish after a signal such as SIGTERM.
const time_to_stop = 5s
const time_between_tries = 5s

type Failure { message: LogLine }

// `tried` is how many revisions there had been when a save was last tried.
type State { app: App, file: YearFile?, tried: Size = 0 }

// Whether the file may lack a revision.
fn State.is_behind(self) -> Bool { @tried < @app.history.log.size or @app.unsaved is not none }

fn load(path: Path) -> State {
  (file, contents) = YearFile.open(path) catch e {
    fail Failure { message: "can't read the year: {e}" }
  }

  saved = contents else {
    var fresh = App.new(Books.blank(time.date(Clock.now())))
    fresh.go_to(:policy)
    fresh.open(form.for_policy(fresh.books.year))
    return State { app: fresh, file }
  }

  books = Books.from_json(saved) catch e {
    reason: LogLine = match e {
      json.Error(problem) => "{problem}"
      validity.Problem(problem) => "{problem.message()}"
    }

    fail Failure { message: "that file doesn't hold a valid year: {reason}" }
  }

  State { app: App.new(books), file }
}

fn save(path: Path, edit state: State) {
  // The warning that the year isn't saved only goes once it is.
  claim if (old state).file is not none and state.app.unsaved is none { YearFile.save returned _ }

  edit file = state.file else return
  state.tried = state.app.history.log.size
  file.save(path, state.app.books.year.to_json()) catch e {
    state.app.unsaved = match e {
      io.Error(problem) => "{problem}"
      year_file.ChangedElsewhere(_) => "something else has changed the file since it was opened"
      tasks.StopReport(_) => "a bug stopped the save"
    }

    return
  }

  state.app.unsaved = none
}

// Saves after each revision, and keeps trying if that fails. A panic takes back the whole event
// that it's in, but not a save, so the save waits for a timer's event of its own.
fn autosave(path: Path, edit state: State) {
  count = state.app.history.log.size
  is_due = state.tried < count and ui.after("save {count}", 1ms)
  is_due_again = state.is_behind() and ui.every("save", time_between_tries)
  if is_due or is_due_again { save(path, edit state) }
}

// Takes over the terminal, runs the view until it ends, and then puts the terminal back.
fn run_on_screen(path: Path?, edit state: State) -> ui.Ending {
  (ending, received) = terminal.full_screen(time_to_stop, screen => with ScreenIo = screen.io() {
    ui.run(edit state, (edit draft, edit provider) => with ui.View = edit provider {
      view.show(edit draft.app)
      if path is some(kept) { autosave(kept, edit draft) }
    })
  }) catch e {
    fail Failure { message: "can't use the terminal: {e}" }
  }

  // If a signal stopped the program, it exits by that signal once main has returned.
  if received is some(signal) { Signals.exit_with_signal(signal) }
  ending
}

fn run(path: Path?) -> ui.Ending {
  var state = if path is some(kept) { load(kept) } else { State { app: App.example(), file: none } }
  state.app.time_zone = Frozen.of(time_zone.local())
  ending = run_on_screen(path, edit state) catch failure {
    finish(path, edit state)
    fail failure
  }

  finish(path, edit state)
  ending
}

// However the screen has ended, this makes a last try to save, or else prints what would be lost.
fn finish(path: Path?, edit state: State) {
  claim if succeeds and path is not none and (old state).file is not none {
    state.app.unsaved is none and state.tried >= state.app.history.log.size
  }

  claim if fails { Console.print called }

  kept = path else return
  if state.is_behind() { save(kept, edit state) }

  if state.app.unsaved is some(reason) {
    Console.print(state.app.books.year.to_json())
    fail Failure { message: "can't save the year, so it's printed above: {reason}" }
  }
}

fn main() -> u8 {
  options = cli.read<Options>("loss-to-payment") catch e { return cli.report(e) }
  ending = run(options.file?.path()) catch failure {
    return io.report(1, "loss-to-payment: {failure.message}")
  }

  match ending {
    :quit => 0
    :interrupted => 130  // as a shell reports Ctrl-C
  }
}

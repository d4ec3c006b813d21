// These tests run the real main on a fake terminal. Time is simulated, so waiting takes no time.
import sim
import sockets { FakeSignals }
import system { FakeDisk, FakeEnv, FakeLog, FakeStdin, FakeStdout }
import tasks
import unix { FakeTerminal }
import ./desk { Desk }
import ./example
import ./samples { claim_for, day, entry, example_with }
import ./year

with Env = FakeEnv.new(),
  Fs, Disk, FileInfo = FakeDisk.new(),
  Log = FakeLog.new(),
  Signals = FakeSignals.new(),
  Stdin = FakeStdin { input: [], stays_open: true },
  Stdout, Console = FakeStdout.new(),
  Terminal = FakeTerminal.new()

test "q quits, and the terminal is put back" {
  // If the q were lost, the program would rightly keep running.
  run_as_written()
  Stdin.after(2s, "q")
  expect main() == 0 and Terminal.mode is :normal
  expect Stdout.out.contains("Harbour Street Books")
}

test "Ctrl-C isn't a success" {
  run_as_written()
  Stdin.after(1s, "\x03")
  expect main() == 130
}

test "the terminal is put back after SIGTERM" {
  run_as_written()  // If the signal were lost, the program would rightly keep running.
  Signals.after(1s, :term)
  _ = main()
  expect Terminal.mode is :normal and Signals.exit_signal == :term
}

test "with no terminal, the program says so and exits with 1" {
  Terminal.attached = false
  expect main() == 1 and Log.lines.any(line => line.contains("can't use the terminal"))
}

// Names a file on the command line, and puts the example in it.
fn open_shop() {
  run_as_written()
  Env.arguments = ["shop.json"]
  Fs.files["shop.json"] = example.flooded_shop().year.to_json().into_bytes()
}

fn saved_year() -> year.Year { Books.from_json(Fs.files["shop.json"]).year }

test "the example says that it isn't saved, and it isn't" {
  run_as_written()
  Stdin.after(1s, "dq")
  expect main() == 0 and Stdout.out.contains("(not saved)") and Fs.files.is_empty()
}

test "a new year is entered, saved and opened again" {
  run_as_written()
  Env.arguments = ["shop.json"]
  Stdin.after(1s, "\x15Corner Bakery\t\x152026-01-01\r" + "n\t\t500\r")
  Stdin.after(2s, "1nOven fire\t2026-03-01\tFire\r" + "Oven\tequipment\t4,000\r" + "q")
  expect main() == 0 and saved_year().policy.text == "Corner Bakery"
  expect Books.of(saved_year()).payment() == 3500

  Stdin.after(1s, "3dq")
  expect main() == 0 and Books.of(saved_year()).payment() == 4000
}

test "a revision is saved at once, and not just at the end" {
  open_shop()
  Stdin.after(1s, "d")
  Stdin.after(3s, "\x03")
  (_, count) = tasks.all(
    () => main(),
    () => {
      _ = tasks.sleep(2s)
      saved_year().claims.size
    },
  )
  expect count == 4
}

test "a file that isn't a year is left alone" {
  open_shop()
  Fs.files["shop.json"] = copy "shopping list".bytes
  expect main() == 1 and Fs.files["shop.json"] == "shopping list"
  expect Log.lines.any(line => line.contains("doesn't hold a valid year"))
}

test "a year that can't be saved says so, and is printed at the end" {
  open_shop()
  Fs.free_bytes = 0
  Stdin.after(1s, "3d")
  Stdin.after(2s, "q")
  expect main() == 1 and saved_year().terms.size == 7
  expect Stdout.out.contains("Not saved") and Stdout.out.contains(`"last_term_id": 7`)
}

test "a save that failed is tried again" {
  open_shop()
  Fs.free_bytes = 0
  Stdin.after(1s, "3d")
  Stdin.after(20s, "q")
  (code, count) = tasks.all(
    () => main(),
    () => {
      _ = tasks.sleep(2s)
      Fs.free_bytes = 1 << 20
      _ = tasks.sleep(10s)
      saved_year().terms.size
    },
  )
  expect code == 0 and count == 6
}

test "what another window saves meanwhile isn't overwritten" {
  open_shop()
  Stdin.after(2s, "3d")
  Stdin.after(3s, "q")
  (code, _) = tasks.all(
    () => main(),
    () => {
      _ = tasks.sleep(1s)
      var other = load("shop.json")
      other.app.delete_claim()
      save("shop.json", edit other)
    },
  )
  expect code == 1 and Stdout.out.contains("something else has changed the file")
  expect saved_year().claims.size == 4 and saved_year().terms.size == 7
}

test "a file that can't be read isn't taken for a new one" {
  open_shop()
  Fs.denied = ["shop.json"]
  expect main() == 1 and Log.lines.any(line => line.contains("can't read the year"))
}

test "a year whose numbers are mixed up is left alone" {
  open_shop()
  mixed_up = Fs.files["shop.json"].replace(`"number": 2`, `"number": 1`)
  Fs.files["shop.json"] = mixed_up
  expect main() == 1 and Fs.files["shop.json"] == mixed_up
  expect Log.lines.any(line => line.contains("needs its own number"))
}

// A terminal sends Alt and a key as Esc and that key.
test "Alt-D in a form deletes a word, and not the claim" {
  open_shop()
  Stdin.after(1s, "e\x01")
  Stdin.after(2s, "\x1bd")
  Stdin.after(3s, "\r")
  Stdin.after(4s, "q")
  expect main() == 0 and saved_year().claims.size == 5
  expect saved_year().claim(1).title.text == "stockroom"
}

// Each of these opens a form and types in it, on a screen that has keys of its own.
const half_filled_forms: List<Text> = ["e one two", "\te one two", "3e\t one two", "3p one two"]

test "no key with Alt closes a form, or revises the year behind it" {
  open_shop()
  Stdin.after(1s, each(half_filled_forms))
  Stdin.after(2s, "\x1b{Char(u8(each(0x20..=0x7f)))}")
  Stdin.after(3s, "\x03")
  var state = load("shop.json")
  expect run_on_screen("shop.json", edit state) is :interrupted
  expect state.app.form is not none and saved_year() == example.flooded_shop().year
}

test "Esc by itself closes a form" {
  open_shop()
  Stdin.after(1s, each(half_filled_forms))
  Stdin.after(2s, "\x1b")
  Stdin.after(3s, "q")
  expect main() == 0 and saved_year() == example.flooded_shop().year
}

test "a revision that can't be drawn is taken back, and never gets into the file" {
  sim.allow_panics(1)
  open_shop()
  Stdin.after(1s, "3d")
  Stdin.after(2s, "q")
  var state = load("shop.json")
  _ = terminal.full_screen(time_to_stop, screen => with ScreenIo = screen.io() {
    ui.run(edit state, (edit draft, edit provider) => with ui.View = edit provider {
      if draft.app.books.year.terms.size == 6 { panic("a bug in a screen") }
      view.show(edit draft.app)
      autosave("shop.json", edit draft)
    })
  })

  finish("shop.json", edit state)
  expect state.app.books.year.terms.size == 7 and saved_year().terms.size == 7
}

// Puts a year from 2026-01-01 in the file, with a claim for River flood on each of these days.
fn open_floods(dates: [(Int, Str)]) -> List<u8> {
  open_shop()
  var floods = Books.blank(day("2026-06-01")).year
  for (number, date) in dates { floods.put_claim(claim_for(number, "River flood", [], date)) }
  Fs.files["shop.json"] = floods.to_json().into_bytes()
  Fs.files["shop.json"]
}

test "a deletion that would leave a late claim by itself is refused, and the file stays" {
  saved = open_floods([(1, "2026-12-30"), (2, "2027-01-05")])
  Stdin.after(1s, "d")
  Stdin.after(2s, "q")
  expect main() == 0 and Fs.files["shop.json"] == saved
  expect Stdout.out.contains("Claim 2's date")
}

test "a file that has only a late claim is left alone" {
  saved = open_floods([(2, "2027-01-05")])
  expect main() == 1 and Fs.files["shop.json"] == saved
  expect Log.lines.any(line => line.contains("Claim 2's date"))
}

test "a file with an entry for a missing claim, or a paid out below nothing, is left alone" {
  (wrong, said) = each(
    (entry(6, :payout, 1), "an entry for claim 6"),
    (entry(2, :recovery, 1), "Claim 2's entries take its paid out below 0.00"),
  )
  open_shop()
  saved = example_with([wrong]).to_json().into_bytes()
  Fs.files["shop.json"] = saved
  expect main() == 1 and Fs.files["shop.json"] == saved
  expect Log.lines.any(line => line.contains(said))
}

test "a payout is there with its date and reference when the file is opened again" {
  open_shop()
  Stdin.after(1s, "5p\x152026-03-02\t\x155,000.00\tCheque 1042\r" + "urq")
  expect main() == 0
  var at = Desk.new(load("shop.json").app.books.value)
  expect at.press("5").contains("2026-03-02 Payout Cheque 1042 5,000.00")
}

// The two rules are 26 hours apart, so they never have the same date.
test "an entry's form is dated the day that it's opened, in the user's time zone" {
  (rule, offset) = each(("EAST-14", 14h), ("WEST12", -12h), ("Nowhere/Special", 0s))
  open_shop()
  Env.vars["TZ"] = rule
  var early = example.flooded_shop().year
  (early.start, early.claims) = (day("1900-01-01"), early.claims[..1])
  early.claims[0].date = early.start
  Fs.files["shop.json"] = early.to_json().into_bytes()
  expected = time.date(Clock.now() + 24h + offset)
  Stdin.after(24h, each("5p\rq", "5i\rq"))
  expect main() == 0 and saved_year().entries[0].date == expected
}

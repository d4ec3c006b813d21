// Types into the built program, PROGRAM, on a terminal of its own, and checks what it draws.
// The year is far larger than any that's typed in: 2,000 claims of 10 items, under 20 shared terms.
import exec
import io
import net
import settings
import tasks
import extra/tui

// Plays the program's output on `screen`, which is a terminal emulator, until that shows `text`.
fn wait_for(terminal: net.Conn, edit screen: tui.Pane, text: Str) {
  while not screen.frame(0).text().contains(text) {
    output = tasks.limit_waits(60s, () => terminal.next()) catch _ { none }
    _ = screen.push(output else panic("it didn't show {text}, but {screen.frame(0).text()}"))
  }
}

// Each incident has two claims of 1,000. The first term takes 50 an incident, the next 18 never
// bite, and the last is a yearly ceiling that runs out just at the end of claim 1,000.
fn large_year(term_count: Size = 20, claims_per_incident: Size = 2) -> Text {
  terms = List.filled_by(term_count, t => {
    rule = match t {
      0 => `{"deductible": {"amount": 50, "per": "incident"}}`
      19 => `{"ceiling": {"amount": 975000, "per": "year"}}`
      else => `{"ceiling": {"amount": 99000000, "per": "year"}}`
    }

    `{"id": ` + "{t + 1}" + `, "rule": ` + rule + "}"
  })

  items = List.filled(10, Text(`{"name": "Box", "category": "stock", "loss": 100}`)).join(",")
  claims = List.filled_by(2000, c => {
    `{"number": `
      + "{c + 1}"
      + `, "title": "Loss", "date": "2026-06-01", "incident": "Storm `
      + "{c / claims_per_incident}"
      + `", "items": [`
      + items
      + "]}"
  })

  `{"policy": "Chain", "start": "2026-01-01", "last_term_id": 20, "last_claim_number": 2000, `
    + `"terms": [`
    + terms.join(",")
    + `], "claims": [`
    + claims.join(",")
    + "]}"
}

// Opens the year, lets `work` type into it, and quits. Returns what was saved.
fn session<E>(year: Str, work: fn(net.Conn, edit tui.Pane) fails E) -> Text {
  io.save("year.json", year)
  program = settings.program("PROGRAM") else panic("PROGRAM isn't set")
  options = exec.Start {
    input: :terminal,
    output: :terminal,
    rows: 24,
    columns: 80,
    input_permit: exec.any_input(),
  }

  :started(child) = exec.start("{program} year.json", options) else panic("it didn't start")
  terminal = Exec.stream(child, :input) else panic("it has no terminal")
  var screen = tui.Pane.new(80, 24, 0)
  work(terminal, edit screen)
  terminal.add("q".bytes)

  // Read to the end, since it can't end while the terminal's buffer is full.
  while tasks.limit_waits(60s, () => terminal.next()) is not none {}
  if not exec.wait_for_end(child) is :exited(0) { panic("it didn't end cleanly") }
  io.read_text("year.json")
}

fn revise_and_pay(terminal: net.Conn, edit screen: tui.Pane) {
  wait_for(terminal, edit screen, "2,000,000.00 claimed, 975,000.00 payable")
  terminal.add("\r ".bytes)
  wait_for(terminal, edit screen, "-50.00")

  // Without the first claim, the second bears the deductible and a later one gets under the
  // ceiling.
  terminal.add("1d".bytes)
  wait_for(terminal, edit screen, "Claim 2: Loss")
  wait_for(terminal, edit screen, "Claim 1001: Loss")

  // The last claim is paid out without the ceiling, and keeps what 1,998 others used of each term.
  // Then a new ceiling of 1 a year leaves it overpaid.
  terminal.add("3\x1b[Fd5\x1b[Fp\x152026-12-01\r".bytes)
  wait_for(terminal, edit screen, "1,000.00 paid out, owed 1,948,000.00")
  terminal.add("3n\x1b[C\t\t1\t\x1b[C\r5".bytes)
  wait_for(terminal, edit screen, "1.00 payable, 1,000.00 paid out, overpaid 999.00")
  wait_for(terminal, edit screen, "claim 2 uses 1.00 more of it")
}

fn pay_by_cheque(terminal: net.Conn, edit screen: tui.Pane) {
  wait_for(terminal, edit screen, "2,000,000.00 claimed")
  terminal.add("5i".bytes)
  wait_for(terminal, edit screen, "This pays 1,999,950.00 on 2,000 claims")
  terminal.add("\x152026-12-01\r".bytes)
  wait_for(terminal, edit screen, "1,999,950.00 paid out, settled")
}

fn main() {
  saved = session(large_year(), revise_and_pay)
  if saved.count(`"title"`) != 1999 { panic("the revision wasn't saved") }
  if saved.count(`"payout"`) != 1 { panic("the payout wasn't saved") }

  // One cheque pays all the claims. With the yearly ceilings, their payouts would take gigabytes.
  paid = session(large_year(term_count: 1, claims_per_incident: 2000), pay_by_cheque)
  if paid.count(`"payout"`) != 2000 { panic("the cheque's payouts weren't saved") }
}

// Runs the real main on a simulated machine, which fails while it saves.
import tasks
import extra/tui
import server/scenarios { read_file, start_command, write_file }
import ./books { Books }
import ./example
import ./main
import ./payouts
import ./samples { day, named }

// The example, without its first so many terms.
fn shop_without(count: Size) -> Text {
  var shop = example.flooded_shop().year
  shop.terms.remove_range(0, count)
  shop.to_json()
}

// Deletes two terms and quits. Returns the exit code, and all that was written to the terminal.
// A machine that's held up for longer than the pause gets several keys at once.
fn revise_twice(pause: Duration = 1s) -> (Int?, Text) {
  window = start_command("shop.json", has_terminal: true)
  for keys in ["3d", "d"] {
    window.type_text(keys)
    _ = tasks.sleep(pause)
  }

  window.type_text("q")
  (window.wait_for_exit(10m), window.terminal_output().replace("\r\n", "\n"))
}

test "a kill, a power cut or a failing disk leaves a whole year, and 0 means that it's saved"
    with scenarios {
  scenarios.run(main.main, autostart: false, () => {
    write_file("shop.json", shop_without(0))

    // A panic undoes the key that was being handled, so it has the tests below to itself.
    (code, output) = simulate(except: [:task_panic], () => revise_twice())
    saved = read_file("shop.json")
    expect [0, 1, 2].any(count => saved == shop_without(count))
    if code == 0 { expect saved == shop_without(2) }
    if code == 1 {
      // If the file or the terminal couldn't be opened, nothing was entered.
      has_opened = output.contains("1 Claims")
      expect if has_opened { output.contains(shop_without(2)) } else { saved == shop_without(0) }
    }
  })
}

test "a panic during a save leaves a whole year, and no revision is dropped silently"
    with scenarios {
  scenarios.run(main.main, autostart: false, () => {
    write_file("shop.json", shop_without(0))
    (_, output) = simulate(only: [:task_panic], () => revise_twice(pause: 1m))
    saved = read_file("shop.json")
    expect [0, 1, 2].any(count => saved == shop_without(count))
    expect saved == shop_without(2) or output.contains("A bug stopped the last change.")
  })
}

// The last screen that was drawn, as one line.
fn last_screen(output: Str) -> Text {
  var pane = tui.Pane.new(80, 24, 0)
  _ = pane.push(output.cut_text("\x1b[?1049l").0.bytes)
  pane.frame(0).text().words().list().join(" ")
}

// How many of the example's terms were gone from that.
fn deletions_shown(output: Str) -> Size {
  screen = last_screen(output)
  if screen.contains(" 1 Wear on equipment") { return 2 }
  if screen.contains(" 1 Wear on fixtures") { 1 } else { 0 }
}

// A key that's typed ahead can clear the message about a panic before that's drawn.
test "despite a panic, every revision that was shown is saved or printed" with scenarios {
  scenarios.run(main.main, autostart: false, () => {
    write_file("shop.json", shop_without(0))
    (code, output) = simulate(only: [:task_panic], () => revise_twice())
    expect [0, 1, 2].any(count => read_file("shop.json") == shop_without(count))
    expect [0, 1, 2].any(
      count => count >= deletions_shown(output)
        and if code == 0 {
          read_file("shop.json") == shop_without(count)
        } else {
          code == 1 and output.contains(shop_without(count))
        }
    )
  })
}

test "with no faults, both deletions are shown and saved" with scenarios {
  scenarios.run(main.main, autostart: false, () => {
    write_file("shop.json", shop_without(0))
    (code, output) = revise_twice()
    expect code == 0 and deletions_shown(output) == 2 and read_file("shop.json") == shop_without(2)
  })
}

test "whenever a panic comes, the file never has a revision that the screen took back"
    with scenarios {
  scenarios.run(main.main, autostart: false, () => {
    write_file("shop.json", shop_without(0))
    (code, output) = simulate(only: [:task_panic], () => {
      window = start_command("shop.json", has_terminal: true)
      for keys in ["3", "d", "q"] {
        window.type_text(keys)
        _ = tasks.sleep(1m)
      }

      (window.wait_for_exit(10m), window.terminal_output().replace("\r\n", "\n"))
    })

    expect code == 0 and read_file("shop.json") == shop_without(deletions_shown(output))
  })
}

// Pays out claims 4 and 5 with one cheque, and quits. Returns the exit code.
fn pay_flood() -> Int? {
  window = start_command("shop.json", has_terminal: true)
  window.type_text("5\x1b[Fi\x152026-10-20\tCheque 1050\r")
  _ = tasks.sleep(1s)
  window.type_text("q")
  window.wait_for_exit(10m)
}

test "a kill, a power cut or a failing disk leaves all of a cheque's payouts or none"
    with scenarios {
  paid = payouts.record_cheque(example.flooded_shop(), 5, day("2026-10-20"), named("Cheque 1050"))
    .to_json()
  scenarios.run(main.main, autostart: false, () => {
    write_file("shop.json", shop_without(0))
    code = simulate(except: [:task_panic], () => pay_flood())
    saved = read_file("shop.json")
    expect saved == paid or code != 0 and saved == shop_without(0)
  })
}

// A panic undoes a key, so the date, the reference or even the incident may be another.
test "a panic never leaves just some of a cheque's payouts" with scenarios {
  scenarios.run(main.main, autostart: false, () => {
    write_file("shop.json", shop_without(0))
    _ = simulate(only: [:task_panic], () => pay_flood())
    saved = Books.from_json(read_file("shop.json") else panic("it's still there")).year
    expect saved.entries.map(made => made.number) is [] | [1] | [4, 5]
  })
}

test "of two windows that record the same payout, the second says that it isn't saved"
    with scenarios {
  paid = payouts.record(example.flooded_shop(), 1, :payout, day("2026-10-20"), 5000, none).to_json()
  warning = "Not saved: something else has changed the file since it was opened"
  scenarios.run(main.main, autostart: false, () => {
    write_file("shop.json", shop_without(0))
    first = start_command("shop.json", has_terminal: true)
    second = start_command("shop.json", has_terminal: true)
    for window in [first, second] {
      _ = tasks.sleep(1s)
      window.type_text("5p\x152026-10-20\t\x155,000.00\r")
    }

    for pause in [1s, 10s] {
      _ = tasks.sleep(pause)
      expect last_screen(second.terminal_output()).contains(warning)
      expect not last_screen(first.terminal_output()).contains("Not saved")
    }

    for window in [first, second] { window.type_text("q") }
    expect first.wait_for_exit(10m) == 0 and second.wait_for_exit(10m) == 1
    expect second.terminal_output().replace("\r\n", "\n").contains(paid)
    expect read_file("shop.json") == paid
  })
}

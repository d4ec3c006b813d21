// Runs the real main on a simulated machine, which fails while it saves.
import tasks
import server/scenarios { read_file, start_command, write_file }
import ./main
import ./year

// The example, without its first so many terms.
fn shop_without(count: Size) -> Text {
  var shop = year.example().year
  shop.terms.remove_range(0, count)
  shop.to_json()
}

// Deletes two terms and quits. Returns the exit code, and all that was written to the terminal.
fn revise_twice() -> (Int?, Text) {
  window = start_command("shop.json", has_terminal: true)
  window.type_text("3d")
  _ = tasks.sleep(1s)
  window.type_text("d")
  _ = tasks.sleep(1s)
  window.type_text("q")
  (window.wait_for_exit(10m), window.terminal_output().replace("\r", ""))
}

test "a kill, a power cut or a failing disk leaves a whole year, and 0 means that it's saved"
    with scenarios {
  scenarios.run(main.main, autostart: false, () => {
    write_file("shop.json", shop_without(0))

    // A panic undoes the key that was being handled, so it has the next test to itself.
    (code, output) = simulate(except: [:task_panic], () => revise_twice())
    saved = read_file("shop.json")
    expect [0, 1, 2].any(count => saved == shop_without(count))
    if code == 0 { expect saved == shop_without(2) }
    if code == 1 {
      // If the file or the terminal couldn't be opened, nothing was entered.
      has_opened = output.contains("1 Claims")
      expect if has_opened { output.contains(shop_without(2)) } else { saved == shop_without(0) }
    }
  })
}

test "a panic during a save leaves a whole year, and no revision is dropped silently"
    with scenarios {
  scenarios.run(main.main, autostart: false, () => {
    write_file("shop.json", shop_without(0))
    (_, output) = simulate(only: [:task_panic], () => revise_twice())
    saved = read_file("shop.json")
    expect [0, 1, 2].any(count => saved == shop_without(count))
    expect saved == shop_without(2) or output.contains("A bug stopped the last change.")
  })
}

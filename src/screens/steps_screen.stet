// Steps the selected claim from its loss to its payment, one term at a time.
//
// A stage is a row of the list. Stage 0 is the claimed loss, stage n is the nth term, and the one
// after the last term is the payment.
import extra/term_ui as ui
import extra/tui { Run }
import ../app { App }
import ../books { Books }
import ../claims { Item }
import ../figures
import ../money { Money }
import ../settlement { Settlement, Step }
import ../terms { Term }
import ../wording
import ./parts

pub fn show(edit state: App) {
  books = state.books
  settled = books.settled.get(state.claim_row) else return ui.panel(
    "Steps",
    height: :fill,
    () => ui.text("Enter a claim first.", style: parts.muted),
  )

  last_stage = settled.steps.size + 1
  filed = settled.claim
  ui.with_size((_, rows) => {
    title = "Claim {filed.number}: {filed.title} · {filed.date} · {filed.incident}"
    ui.panel(title, height: :fixed(min(last_stage + 3, rows * 3 / 5)), () => {
      state.stage = stage_list(settled, state.stage)
    })

    ui.panel(stage_title(settled, state.stage), height: :fill, () => {
      details(books.value, state.claim_row, state.stage)
    })
  })

  if ui.is_pressed(:char(' '), help: "next step") { state.stage = min(state.stage + 1, last_stage) }
  if ui.is_pressed(:left, help: "earlier claim") and state.claim_row > 0 {
    state.select_claim(state.claim_row - 1)
  }

  if ui.is_pressed(:right, help: "later claim") and state.claim_row + 1 < books.settled.size {
    state.select_claim(state.claim_row + 1)
  }
}

fn step_at(settled: Settlement, stage: Size) -> read Step? { settled.steps.get(stage - 1) }

fn stage_title(settled: Settlement, stage: Size) -> Text {
  if step_at(settled, stage) is some(step) { return "{stage}. {wording.title(step.term)}" }
  if stage == 0 { "Claimed loss" } else { "Payment" }
}

// The amounts of the stages after the current one stay hidden until they're reached.
fn stage_list(settled: Settlement, current: Size) -> Size {
  loss = settled.claim.loss()
  width = money.text(loss).size + 1
  ui.list("stages", settled.steps.size + 2, current, stage => ui.row(gap: 1, () => {
    step = step_at(settled, stage)
    style = if stage > current {
      parts.muted
    } else if step is none {
      parts.strong
    } else {
      parts.plain
    }

    ui.label(
      stage_title(settled, stage),
      style: style,
      width: if stage > current { :fill } else { :percent(33) },
    )
    if stage > current { return }

    left = figures.running_amount(settled, min(stage, settled.steps.size))
    removed = if step is some(this) { this.removed() } else { Money(0) }
    cut = if step is none { "" } else if removed == 0 { "·" } else { money.text(-removed) }
    ui.label(
      cut,
      style: if removed == 0 { parts.muted } else { parts.removed },
      align: :right,
      width: :fixed(width),
    )
    ui.label(money.text(left), style: style, align: :right, width: :fixed(width))
    ui.with_size(height: :fixed(1), (columns, _) => {
      ui.styled_text(bar(left, removed, loss, columns), wraps: false)
    })
  }))
}

// The whole width stands for the loss. It shows what's left, and then what was just removed.
fn bar(left: Money, removed: Money, loss: Money, columns: Size) -> List<Run> {
  if loss == 0 { return [] }
  (solid, whole) = (bar_length(left, loss, columns), bar_length(left + removed, loss, columns))
  [
    Run { text: "■".repeat(solid), style: parts.paid },
    Run { text: "□".repeat(whole - solid), style: parts.removed },
  ]
}

fn bar_length(amount: Money, loss: Money, columns: Size) -> Int {
  columns.mul_div(amount.units, loss.units, :up) else panic("no more than the loss is left")
}

// Explains the stage, and lists the items that it concerns.
fn details(books: Books, c: Size, stage: Size) {
  settled = books.settled[c]
  items = settled.claim.items
  loss = money.text(settled.claim.loss())
  var explanation = "", headings = List<Text>(), rows = List<parts.Row>()
  if step_at(settled, stage) is some(step) {
    (explanation, headings) = (wording.explain(books, c, stage - 1), ["Before", "Removed", "After"])
    for i, item in items {
      if not step.term.applies_to(item) { continue }
      rows.push(shrinking(item_label(item, step.term), step.reached[i], step.cuts[i]))
    }
  } else if stage == 0 {
    (explanation, headings) =
      ("{loss} is claimed. Press Space to apply each term in turn.", ["Loss"])
    rows = items.map(item => parts.Row { label: item.name.text, cells: [money.text(item.loss)] })
  } else {
    (explanation, headings) = (wording.reconciliation(settled), ["Loss", "Removed", "Payment"])
    for i, item in items {
      rows.push(shrinking(item.name.text, item.loss, item.loss - settled.paid[i]))
    }
  }

  width = max(loss.size, "Removed".size) + 2
  ui.scroll_list("details", rows.size + 1, i => {
    if i > 0 { return parts.row(rows[i - 1], width) }
    ui.text(explanation)
    if not rows.is_empty() {
      parts.row(parts.Row { label: "Item", cells: headings, style: parts.muted }, width)
    }
  })

  if ui.has_changed("explained", "{c} {stage}") { ui.scroll_to("details", 0) }
}

fn item_label(item: Item, term: Term) -> Text {
  :wear(wear) = term.rule else return item.name.text
  "{item.name} ({Int(item.age).with_noun("year", "years")}: {money.percent_text(wear.at_age(item.age))})"
}

fn shrinking(label: Str, before: Money, cut: Money) -> parts.Row {
  parts.Row { label, cells: [money.text(before), money.text(-cut), money.text(before - cut)] }
}

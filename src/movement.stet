// Why a claim's balance has moved: what differs between its last payout's basis and its figures
// now.
import ./basis { Basis, Use }
import ./books { Books }
import ./breakdown { Line }
import ./changes
import ./figures
import ./ledger { Entry }
import ./money
import ./wording

fn last_payout(entries: [Entry], number: Int) -> read Entry? {
  entries.last_where(entry => entry.kind == :payout and entry.number == number)
}

// What has changed for the claim at position c since its last payout, unless it has had none. The
// list is empty if nothing differs.
pub fn lines(books: Books, c: Size) -> List<Line>? {
  spec latest = books.year.entries.last_where(entry => {
    entry.kind == :payout and entry.number == books.settled[c].claim.number
  })

  // It goes by the claim's last payout, whatever entries have followed.
  claim (result is none) == (latest is none)
  claim if result is some(shown) and latest?.basis is some(was) {
    then = was.loss - was.reductions.sum(each => each.removed)
    shown.sum(line => line.contribution()) == books.settled[c].paid.sum() - then
      and if shown.last() is some(line) {
        line.is_total_of(then, books.settled[c].paid.sum())
      } else {
        true
      }
  }

  payout = try last_payout(books.year.entries, books.settled[c].claim.number)
  was = payout.basis else panic("a payout has a basis")
  change = changes.since(was.value, books.settled[c]) else return List<Line>()
  breakdown.rows(change, id => reason(was.value, books, c, id))
}

// How the term with that id has changed, and the earlier claims' use of it.
fn reason(kept: Basis, books: Books, c: Size, id: Int) -> Text {
  was = kept.reductions.first_where(each => each.term.id == id)
  var sentences = List<Text>()
  if wording.term_change(was?.term, books.year.term(id)) is some(sentence) {
    sentences.push(sentence)
  }

  now = books.year.term_position(id)
  old_uses: [Use] = if was is some(then) { then.earlier_uses } else { [] }
  new_uses = if now is some(t) { figures.earlier_uses(books, c, t) } else { List<Use>() }
  causes = figures.rises_in_use(old_uses, new_uses).map((number, rise) => {
    "claim {number} uses {money.text(rise.abs())} {if rise > 0 { "more" } else { "less" }} of it"
  })

  // A claim that has been redated may use as much as it did, but no longer ahead of this one.
  if not causes.is_empty() { sentences.push("Ahead of this claim, {causes.join("; ")}.") }
  sentences.join(" ")
}

// The revisions that have been made since the program started, for undoing and for comparing.
import ./year { Year }

type Kind = made | undone | redone

// `what` describes the revision that was made, undone or redone.
pub type Revision { kind: Kind, what: Text, pub readonly before: Year }

pub fn Revision.description(self) -> Text {
  match @kind {
    :made => @what
    :undone => "Undid “{@what}”"
    :redone => "Redid “{@what}”"
  }
}

// The log only grows. An undo changes payments as any revision does, so it's logged as one too.
pub type History {
  pub readonly log: List<Frozen<Revision>> = [],
  // Positions in the log, of the revisions that an undo or a redo would take back.
  undoable: List<Size> = [],
  redoable: List<Size> = [],
}

pub fn History.new() -> History { History {} }

pub fn History.can_undo(self) -> Bool { not @undoable.is_empty() }

pub fn History.can_redo(self) -> Bool { not @redoable.is_empty() }

pub fn History.record(edit self, what: Str, before: Year) {
  @undoable.push(@log.size)
  @redoable.clear()
  @log.push(Frozen.of(Revision { kind: :made, what, before }))
}

// Returns the year to go back to.
pub fn History.undo(edit self, current: Year) -> Year? {
  at = try @undoable.pop()
  @redoable.push(@log.size)
  @take_back(at, :undone, current)
}

pub fn History.redo(edit self, current: Year) -> Year? {
  at = try @redoable.pop()
  @undoable.push(@log.size)
  @take_back(at, :redone, current)
}

// The counters don't go back, or a comparison could take a new claim for one that was undone.
fn History.take_back(edit self, at: Size, kind: Kind, current: Year) -> Year {
  revision = @log[at]
  @log.push(Frozen.of(Revision { kind, what: revision.what, before: current }))
  Year {
    ..revision.before,
    last_term_id: current.last_term_id,
    last_claim_number: current.last_claim_number,
  }
}

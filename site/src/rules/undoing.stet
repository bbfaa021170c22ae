// The books that Undo and Redo lead to.
import extra/undo
import ./book { Book }
import ./combining { Combination }
import ./tracking

// An era ends when a whole book is put in place. Undo takes that back along with its past, which
// within an era it has to keep, since a download may have gone out.
data Step { book: Book, era: Int }

pub type Steps { history: undo.History<Step>, era: Int }

pub fn Steps.new() -> Steps { Steps { history: undo.History<Step>.new(max_steps: 50), era: 0 } }

pub fn Steps.can_undo(self) -> Bool { @history.can_undo() }

pub fn Steps.can_redo(self) -> Bool { @history.can_redo() }

pub fn Steps.record_change(edit self, take before: Book) {
  @history.record(Step { book: before, era: @era })
}

pub fn Steps.record_replacement(edit self, take before: Book) {
  @record_change(before)
  @era += 1
}

pub fn Steps.record_copy(edit self, found: Combination) { @record_replacement(found.before) }

// The book to put in place of the one that's here `now`, if there's a step to take.
pub fn Steps.undo(edit self, now: Book) -> Book? {
  var earlier = Step { book: now, era: @era }
  if @history.undo(edit earlier) { @go_to(earlier, now) } else { none }
}

pub fn Steps.redo(edit self, now: Book) -> Book? {
  var later = Step { book: now, era: @era }
  if @history.redo(edit later) { @go_to(later, now) } else { none }
}

fn Steps.go_to(edit self, step: Step, now: Book) -> Book {
  from = replace(edit @era, step.era)
  if step.era == from { tracking.restored(now, step.book) } else { step.book }
}

// The books that Undo and Redo lead to, and what each step does to the past.
import extra/undo
import ./book { Book }
import ./combining { Combination }
import ./past { Detail, Item, Past, Version }
import ./tracking

// An era ends when a whole book is put in place. Undo takes back what that did to the past, and
// keeps the rest of it, since a download may have gone out.
data Step { book: Book, era: Int }

pub type Steps {
  history: undo.History<Step>,
  era: Int,
  intakes: Map<Int, Intake> = Map(),  // For each era that began with bringing in a copy.
}

pub fn Steps.new() -> Steps {
  Steps { history: undo.History<Step>.new(max_steps: 50), era: 0 }
}

pub fn Steps.can_undo(self) -> Bool { @history.can_undo() }

pub fn Steps.can_redo(self) -> Bool { @history.can_redo() }

pub fn Steps.record_change(edit self, take before: Book) {
  @history.record(Step { book: before, era: @era })
}

pub fn Steps.record_replacement(edit self, take before: Book) {
  @record_change(before)
  @era += 1
  @intakes.swap_remove(@era)
}

pub fn Steps.record_copy(edit self, found: Combination) {
  @record_replacement(found.before)
  @intakes[@era] = Intake(found.before.past, found.after.past)
}

// The book to put in place of the one that's here `now`, if there's a step to take.
pub fn Steps.undo(edit self, now: Book) -> Book? {
  var earlier = Step { book: now, era: @era }
  if @history.undo(edit earlier) { @go_to(earlier, now) } else { none }
}

pub fn Steps.redo(edit self, now: Book) -> Book? {
  var later = Step { book: now, era: @era }
  if @history.redo(edit later) { @go_to(later, now) } else { none }
}

// A step crosses a change, a copy that was brought in, or a book that was put in this one's place.
// That last has a past of its own, so the other book comes back just as it was.
fn Steps.go_to(edit self, step: Step, now: Book) -> Book {
  claim tracking.has_same_contents(result, step.book)

  from = replace(edit @era, step.era)
  if step.era == from { return across_change(now, step.book) }
  intake = @intakes.get(max(from, step.era)) else return step.book
  across_copy(now, step.book, intake)
}

// Undo and Redo can't call back a file that has been downloaded, so past one they're new changes.
fn across_change(now: Book, take other: Book) -> Book {
  claim tracking.has_same_contents(result, old other)

  if other.past.versions == now.past.versions { return other }
  other.skip_ids_of(now)
  tracking.tracked(now, other)
}

fn across_copy(now: Book, take other: Book, intake: Intake) -> Book {
  other.skip_ids_of(now)
  other.remember(intake.crossed(now.past, other.past))
  other
}

// What bringing in a copy did to the past.
type Intake {
  versions: Set<Version>,
  items: Set<Item>,  // Those that came with it, or that both sides had added.
  details: Set<(Item, Detail)>,
}

fn Intake.new(before: Past, after: Past) -> Intake {
  versions = after.versions.filter(each => not before.versions.has(each))
  var intake = Intake { versions, items: Set(), details: Set() }
  for item, now in after.trails {
    if before.trails.get(item) is some(was) and was.names == now.names {
      for detail in was.marks.keys() + now.marks.keys() {
        if was.versions(detail) != now.versions(detail) { intake.details.add((item, detail)) }
      }
    } else {
      intake.items.add(item)
    }
  }

  intake
}

fn Intake.has(self, key: (Item, Detail)) -> Bool { @items.has(key.0) or @details.has(key) }

// The past as it is `now`, but with the copy's part as it is on the `other` side of bringing that
// in. So the copy's work is new again after Undo, and what was done and undone here since stays
// known.
fn Intake.crossed(self, now: Past, other: Past) -> Past {
  var past = Past {
    versions: other.versions.union(now.versions.filter(each => not @versions.has(each))),
    trails: now.trails,
    changed: now.changed,
  }

  past.trails.retain((item, _) => not @items.has(item))
  for item in @items {
    if other.trails.get(item) is some(trail) { past.trails[item] = trail }
  }

  for (item, detail) in @details {
    past.trails[item].mark(detail, other.trails[item].versions(detail))
  }

  past.changed.retain((key, _) => not @has(key))
  for key, was in other.changed {
    if @has(key) { past.changed[key] = was }
  }

  past
}

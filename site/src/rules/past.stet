// What a book remembers so that it can be combined with its copies. It keeps no earlier books, but
// only which version last changed each detail, so it hardly grows with the number of exchanges.
import ./entry { EntryId, LessonId }
import ./sentence { Request, SentenceId }

// Stands for the work that one book did between two downloads, or in bringing in a copy. It's drawn
// at random, since Undo or an old file can take a book back, and a count would then repeat itself.
pub type Version = distinct Int

pub type Item = course | lesson(LessonId) | word(EntryId) | sentence(SentenceId)

// The parts of an item that are combined separately.
pub type Detail =
  | presence
  | order
  | title
  | spelling
  | meaning
  | register
  | note
  | lesson
  | counterpart(EntryId)
  | samoan   // The text and links, as someone typed or chose them for this sentence.
  | reading  // The same, but it also changes when the word list reaches the sentence.
  | uses(EntryId)
  | english
  | verdict
  | comment(Request)  // One that's among a sentence's reasons, whether or not it still stands.

// The details that someone changes by working on an item itself. Reviewing it isn't such work.
pub fn Item.details(self) -> List<Detail> {
  match self {
    :course => [:order]
    :lesson(_) => [:title]
    :word(_) => [:spelling, :meaning, :register, :note, :lesson]
    :sentence(_) => [:samoan, :english, :lesson]
  }
}

// Each copy counts its own ids, so an item is known elsewhere by the version that added it, and the
// id that it had there.
pub type Name = (Version, Int)

// An item has several names if it was added in several books. A mark has several versions if they
// all gave the detail the same value.
pub data Trail { names: List<Name>, marks: Map<Detail, List<Version>> = Map() }

// The versions that gave a detail the value that it has.
pub fn Trail.versions(self, detail: Detail) -> List<Version> {
  @marks.get(detail) else @unmarked(detail)
}

// A detail with no mark is as it was when its item was added, and a link has yet to be made. A
// comment with none was made on an earlier page.
fn Trail.unmarked(self, detail: Detail) -> List<Version> {
  if detail is not :counterpart(_) | :comment(_) and @names.first() is some((added, _)) {
    [added]
  } else {
    []
  }
}

pub fn Trail.mark(edit self, detail: Detail, take versions: List<Version>) {
  if versions == @unmarked(detail) { @marks.swap_remove(detail) } else { @marks[detail] = versions }
}

// All of it is empty until the book is first downloaded.
pub data Past {
  // The versions whose work the book has taken in.
  versions: Set<Version> = Set(),
  // An item's trail outlasts it, so that a removal can be told from another book's addition.
  trails: Map<Item, Trail> = Map(),
  // The details that have changed since the last version, each with what it was then. That's kept
  // as text, so that one map holds every kind, and it's only read to see if a detail is put back.
  changed: Map<(Item, Detail), Text> = Map(),
}

// A detail that's put back as it was hasn't changed.
pub fn Past.note(edit self, item: Item, detail: Detail, was: Str, now: Str) {
  if was == now { return }
  if @changed.get_or_insert((item, detail), was) == now { @changed.swap_remove((item, detail)) }
}

// The same for a detail that's there or not, such as a link. It has just come or gone. Saved books
// have these as "true" and "false".
pub fn Past.note_switch(edit self, item: Item, detail: Detail, is_there: Bool) {
  @note(item, detail, was: "{not is_there}", now: "{is_there}")
}

pub fn Past.note_added(edit self, item: Item) { @note_switch(item, :presence, is_there: true) }

pub fn Past.note_removed(edit self, item: Item) { @note_switch(item, :presence, is_there: false) }

// A verdict or a comment can't be put back as it was, so what it was needn't be kept.
const not_kept = ""

// Notes a change that counts even if it's taken back.
pub fn Past.touch(edit self, item: Item, detail: Detail) { @changed[(item, detail)] = not_kept }

pub fn Item.id(self) -> Int {
  match self {
    :course => 0
    :lesson(id) => Int(id)
    :word(id) => Int(id)
    :sentence(id) => Int(id)
  }
}

pub fn Item.with_id(self, id: Int) -> Item {
  match self {
    :course => :course
    :lesson(_) => :lesson(LessonId(id))
    :word(_) => :word(EntryId(id))
    :sentence(_) => :sentence(SentenceId(id))
  }
}

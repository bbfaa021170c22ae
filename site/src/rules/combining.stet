// Bringing in a copy: the book that has both sides' work, and what it took to make it.
import ./book as rules { Book, Pair }
import ./combining/lessons { combine_lessons }
import ./combining/lining_up { line_up }
import ./combining/marks { combined_past }
import ./combining/notes { Notes }
import ./combining/sentences { combine_sentences }
import ./combining/side { Side }
import ./combining/sides { Clash, Sides }
import ./combining/words { combine_words }
import ./past { Item, Version }
import ./refusal { Refusal }
import ./tracking

// A file that's being brought in, with the clashes for which theirs is picked.
pub data Incoming {
  file: Book,
  // Two unused versions: one for my work since the last, and one for combining it with theirs.
  versions: (Version, Version),
  picks: Set<Clash> = Set(),
}

pub data Combination {
  // My book with its work in a version, which is what Undo goes back to.
  before: Book,
  after: Book,
  // The two books, under the ids that `after` has.
  sides: Sides,
  notes: Notes,
  // What both sides had changed in the same way, or approved.
  agreed: Set<Item>,
}

// This fails with a Refusal if the file can't be combined with the book, or has been already.
pub fn combined(book: Book, incoming: Incoming) -> Combination {
  // No sentence is approved in a form that no speaker approved.
  claim if succeeds {
    sentences.are_approvals_seen(result.sides, result.after.sentences, result.after.entries)
  }

  claim if succeeds {
    tracking.has_same_contents(result.before, book)
      and identical(result.sides.mine.sentences, book.sentences)
      and identical(result.sides.mine.entries, book.entries)
  }

  claim if succeeds { has_had(result.after, incoming.file) }
  claim if has_had(book, incoming.file) { fails }

  file = incoming.file
  check_file(book, file)
  before = tracking.sealed(book, incoming.versions.0)
  lined_up = line_up(before, file)
  theirs = Side.of(file).renumbered(lined_up.ids)
  var sides = Sides { mine: Side.of(before), theirs, picks: incoming.picks }
  var both = Side {}, notes = Notes {}, agreed = Set<Item>()
  combine_lessons(sides, edit both, edit notes)
  combine_words(sides, edit both, edit notes)
  combine_sentences(edit sides, edit both, edit notes)
  both.past = combined_past(sides, both, notes, incoming.versions.1, edit agreed)
  Combination { before, after: as_book(both, lined_up.next_id), sides, notes, agreed }
}

// Whether a book has taken in all the work that's in a file.
spec fn has_had(book: Book, file: Book) -> Bool {
  every version in file.past.versions { book.past.versions.has(version) }
}

// Bringing in the same file again changes nothing, whatever is picked either time.
pub proof fn once_is_enough(book: Book, first: Incoming, again: Incoming) {
  require identical(again.file, first.file)
  claim if combined(book, first) returns found { not (combined(found.after, again) returns _) }
}

pub fn check_file(book: Book, file: Book) {
  if file.past.versions.is_empty() { fail Refusal.no_past }
  if not book.past.versions.has_any(file.past.versions) { fail Refusal.no_shared_past }
  if not tracking.is_sealed(file) { fail Refusal.not_a_download }
  if book.past.versions.has_all(file.past.versions) { fail Refusal.nothing_new }
}

fn as_book(take side: Side, next_id: Int) -> Book {
  pairs = side.links.map(((one, other)) => if side.entries[one].register == :everyday {
    Pair { everyday: one, respectful: other }
  } else {
    Pair { everyday: other, respectful: one }
  })

  rules.assembled(side.lessons, side.entries, side.sentences, pairs, next_id, side.past)
    else fail Refusal.not_a_download
}

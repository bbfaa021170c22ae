// The book can change between a person's look at it and their change to it, by another tab or by
// Undo. Their change mustn't take back what they haven't seen.
import ./book { Book }
import ./change { Change, changed }
import ./entry { Entry, Register }
import ./refusal { Refusal }

// Makes a change that someone decided on when the book was as in `seen`.
pub fn changed_since(seen: Book, take book: Book, change: Change) -> Book {
  claim if succeeds {
    changed(old book, change) returns after and identical(result, after)
  }

  claim if succeeds { keeps_newer_wording(seen, old book, result) }

  if would_overwrite(change, seen, book) or translates_unseen(change, seen, book) {
    fail Refusal.changed_meanwhile
  }

  changed(book, change)
}

// A spelling, a meaning, a note or a translation that's new since `seen` isn't written over.
spec fn keeps_newer_wording(seen: Book, before: Book, after: Book) -> Bool {
  (every id, theirs in before.entries {
    if seen.entries.get(id) is some(was) and after.entries.get(id) is some(now) {
      (theirs.spelling == was.spelling or now.spelling == theirs.spelling)
        and (theirs.meaning == was.meaning or now.meaning == theirs.meaning)
        and (theirs.note == was.note or now.note == theirs.note)
    }
  })
    and every id, theirs in before.sentences {
      if seen.sentences.get(id) is some(was) and after.sentences.get(id) is some(now) {
        theirs.translation == was.translation or now.translation == theirs.translation
      }
    }
}

// Whether something that this change sets, or finds by its position, differs from what was seen.
pub fn would_overwrite(change: Change, seen: Book, book: Book) -> Bool {
  match change {
    :rename_lesson(id, _) => seen.lesson(id) != book.lesson(id)
    :order_lessons(_) => seen.lessons.map(each => each.id) != book.lessons.map(each => each.id)
    :describe_entry(id, _, _, _) =>
      seen.entries.get(id).map(description) != book.entries.get(id).map(description)
    :respell(id, _) => seen.entries.get(id)?.spelling != book.entries.get(id)?.spelling
    // Removing a lesson leaves both its words and a form that had picked it in none, so they agree.
    :move_entry(id, none) if book.entries.get(id) is some(moved) and moved.lesson is none => false
    :move_entry(id, _) => seen.entries.get(id)?.lesson != book.entries.get(id)?.lesson
    :edit_sentence(id, _, _, _) | :choose_meaning(id, _, _) | :split_phrase(id, _) =>
      seen.sentences.get(id)?.words != book.sentences.get(id)?.words
        or seen.sentences.get(id)?.translation != book.sentences.get(id)?.translation
    :translate(id, _) => seen.sentences.get(id)?.translation != book.sentences.get(id)?.translation
    :add_lesson(_) | :add_entry(_, _) | :add_sentence(_, _, _, _) => false
    :remove_lesson(_) | :remove_entry(_) | :remove_sentence(_) => false
    :pair(_, _) | :unpair(_, _) | :place_sentence(_, _) | :join_phrase(_, _) => false
    :approve(_, _) | :approve_batch(_, _) | :ask_for_change(_, _, _) => false
  }
}

// Whether this is new English for Samoan that has since changed by more than a correction.
pub fn translates_unseen(change: Change, seen: Book, book: Book) -> Bool {
  change is :translate(id, _)
    and seen.sentences.get(id) is some(was)
    and book.sentences.get(id) is some(now)
    and was.corrected(seen.entries, book.entries) != now.words
}

fn description(entry: Entry) -> (Text, Register, Text) {
  (entry.meaning, entry.register, entry.note)
}

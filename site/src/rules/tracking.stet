// Keeps a book's past up to date as the book is changed and downloaded.
import json
import ./book { Book }
import ./entry { Entry, LessonId }
import ./past { Item, Past, Trail, Version }
import ./sentence { Request, Sentence }
import ./syllabus
import ./word { Word }

// The book as it is `after` one change, or one step of Undo, with that noted in the past that it
// had `before`.
pub fn tracked(before: Book, take after: Book) -> Book {
  claim has_same_contents(result, old after)

  if before.past.versions.is_empty() { return after }
  var past = copy before.past
  note_lessons(edit past, before, after)
  note_words(edit past, before, after)
  note_sentences(edit past, before, after)
  after.remember(past)
  after
}

pub spec fn has_same_contents(a: Book, b: Book) -> Bool {
  a.lessons == b.lessons
    and identical(a.entries, b.entries)
    and identical(a.sentences, b.sentences)
    and a.pairs == b.pairs
}

// The book with all its work in a version. `version` is only used if there's work that isn't.
pub fn sealed(take book: Book, version: Version) -> Book {
  claim has_same_contents(result, old book)

  if is_sealed(book) { return book }
  var past = Past { ..book.past, changed: Map() }
  past.versions.add(version)
  for (item, id) in items(book) {
    if past.trails.has(item) { continue }
    past.trails[item] = Trail { names: [(version, id)] }
    for comment in comments_on(book, item) { past.trails[item].mark(:comment(comment), [version]) }
  }

  for (item, detail) in book.past.changed.keys() {
    if edit past.trails.get(item) is some(trail) {
      trail.mark(detail, [version])
      trail.marks.retain(
        (each, _) => not (each is :comment(it) and not comments_on(book, item).has(it))
      )
    }
  }

  book.remember(past)
  book
}

fn comments_on(book: Book, item: Item) -> List<Request> {
  if item is :sentence(id) and book.sentences.get(id) is some(it) { it.comments() } else { [] }
}

pub fn is_sealed(book: Book) -> Bool {
  book.past.changed.is_empty() and items(book).all(((item, _)) => book.past.trails.has(item))
}

// Whether downloading `earlier` is all that has happened to it.
pub fn is_download_of(book: Book, earlier: Book) -> Bool {
  book.past.versions.keys().last() is some(version) and book == sealed(earlier, version)
}

// Everything in a book, with its id.
fn items(book: Book) -> List<(Item, Int)> {
  var all: List<(Item, Int)> = [(:course, 0)]
  for lesson in book.lessons { all.push((:lesson(lesson.id), Int(lesson.id))) }
  for id, _ in book.entries { all.push((:word(id), Int(id))) }
  for id, _ in book.sentences { all.push((:sentence(id), Int(id))) }
  all
}

fn note_lessons(edit past: Past, before: Book, after: Book) {
  for was in before.lessons {
    if after.lesson(was.id) is some(now) {
      past.note(:lesson(was.id), :title, was.title, now.title)
    } else {
      past.note_removed(:lesson(was.id))
    }
  }

  for now in after.lessons {
    if before.lesson(now.id) is none { past.note_added(:lesson(now.id)) }
  }

  from = syllabus.shared_order(before.lessons, after.lessons)
  to = syllabus.shared_order(after.lessons, before.lessons)
  past.note(:course, :order, json.encode(from), json.encode(to))
}

fn note_words(edit past: Past, before: Book, after: Book) {
  for id, was in before.entries {
    item = Item.word(id)
    now = after.entries.get(id) else {
      past.note_removed(item)
      continue
    }

    if now == was { continue }
    past.note(item, :spelling, was.spelling, now.spelling)
    past.note(item, :meaning, was.meaning, now.meaning)
    past.note(item, :register, was.register.name, now.register.name)
    past.note(item, :note, was.note, now.note)
    note_move(edit past, item, (was.lesson, now.lesson), before, after)
  }

  for id, _ in after.entries {
    if not before.entries.has(id) { past.note_added(:word(id)) }
  }

  note_links(edit past, before, after, is_there: false)
  note_links(edit past, after, before, is_there: true)
}

// What leaves a lesson because that's removed wasn't moved by anyone. That's only noted if it
// may have put back a move.
fn note_move(edit past: Past, item: Item, move: (LessonId?, LessonId?), before: Book, after: Book) {
  (was, now) = move
  is_moved = [was, now].all(id => (before.lesson(id) is none) == (after.lesson(id) is none))
  if is_moved or past.changed.has((item, :lesson)) {
    past.note(item, :lesson, json.encode(was), json.encode(now))
  }
}

// Notes the links that only `book` has, as being there now or not. Again, one that goes with its
// word isn't noted.
fn note_links(edit past: Past, book: Book, other: Book, is_there: Bool) {
  shared = Set.of(other.pairs)
  for pair in book.pairs {
    (one, another) = (pair.everyday, pair.respectful)
    if not shared.has(pair) and other.entries.has(one) and other.entries.has(another) {
      past.note_switch(:word(one), :counterpart(another), is_there)
      past.note_switch(:word(another), :counterpart(one), is_there)
    }
  }
}

fn note_sentences(edit past: Past, before: Book, after: Book) {
  // One change is either to the word list or to a sentence.
  is_by_hand = before.entries == after.entries
  for id, was in before.sentences {
    item = Item.sentence(id)
    now = after.sentences.get(id) else {
      past.note_removed(item)
      continue
    }

    if now == was { continue }
    if now.words != was.words { note_samoan(edit past, was, now, is_by_hand) }
    past.note(item, :english, was.translation, now.translation)
    note_move(edit past, item, (was.lesson, now.lesson), before, after)
    note_review(edit past, was, now)
  }

  for id, _ in after.sentences {
    if not before.sentences.has(id) { past.note_added(:sentence(id)) }
  }
}

fn note_samoan(edit past: Past, was: Sentence, now: Sentence, is_by_hand: Bool) {
  (item, from, to) = (Item.sentence(was.id), with_links(was.words), with_links(now.words))
  past.note(item, :reading, from, to)
  if is_by_hand { past.note(item, :samoan, from, to) }
  for id in Set.of((was.words + now.words).filter_map(each => each.entry)) {
    if was.uses(id) != now.uses(id) { past.note_switch(item, :uses(id), now.uses(id)) }
  }
}

// This is much shorter than the words' JSON, and one correction can note every sentence.
fn with_links(words: [Word]) -> Text {
  words.map(each => "{each.before}{each.text}[{json.encode(each.entry)}]{each.after}").join("")
}

// Notes an approval or a request that was given or has ended. Asking the same thing again counts.
fn note_review(edit past: Past, was: Sentence, now: Sentence) {
  (item, earlier, comments) = (Item.sentence(was.id), was.comments(), now.comments())
  if was.verdict() != now.verdict() or earlier.size != comments.size { past.touch(item, :verdict) }
  for comment in comments {
    if comments.count(it => it == comment) > earlier.count(it => it == comment) {
      past.touch(item, :comment(comment))
    }
  }
}

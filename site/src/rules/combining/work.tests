// Shorthand for working on copies of the sample in a test.
import tasks
import unicode
import ../book { Book, NewEntry }
import ../change { Change, changed }
import ../combining { Combination, Incoming, combined }
import ../entry { LessonId, Register }
import ../helpers { entry_id, sentence_id }
import ../past { Version }
import ../sample
import ../tracking { sealed, tracked }
import ../undoing { Steps }
import ./lining_up { line_up }
import ./side { Side }
import ./sides { Clash, Party, Sides }

// A generated test's random numbers often repeat, as the page's 48 bits don't, so this counts time.
pub fn new_version() -> Version {
  _ = tasks.sleep(1ms)
  Version(Clock.now().ms())
}

pub fn download(edit book: Book) -> Book {
  book = sealed(book, new_version())
  book
}

// My book, and a copy that has opened its download.
pub fn two_copies() -> (Book, Book) {
  book = sealed(sample.course(), new_version())
  (book, book)
}

pub fn make(edit book: Book, change: Change) { book = tracked(book, changed(book, change)) }

// What Undo makes of a book, if it was `earlier` before its last change.
pub fn undone(book: Book, earlier: Book) -> Book {
  var steps = Steps()
  steps.record_change(earlier)
  steps.undo(book) else panic("there's no step to undo")
}

// What bringing in a file would do. `picks` is the side that's picked for every clash.
pub fn preview(book: Book, file: Book, picks: Party = :mine) -> Combination {
  incoming = Incoming { file, versions: (new_version(), new_version()) }
  first = combined(book, incoming)
  if picks == :mine {
    first
  } else {
    combined(book, Incoming { ..incoming, picks: first.notes.clashes })
  }
}

// Brings in the other book's download, and returns how many clashes there were.
pub fn bring_in(edit book: Book, edit other: Book, picks: Party = :mine) -> Int {
  found = preview(book, download(edit other), picks)
  book = found.after
  found.notes.clashes.size
}

pub fn lined_up(mine: Book, theirs: Book, picks: Set<Clash> = Set()) -> Sides {
  (own, file) = (sealed(mine, new_version()), sealed(theirs, new_version()))
  Sides { mine: Side.of(own), theirs: Side.of(file).renumbered(line_up(own, file).ids), picks }
}

// Lessons go by their numbers here, and 0 is none.
pub fn lesson(book: Book, number: Int) -> LessonId? { book.lessons.get(number - 1)?.id }

pub fn put_in_order(edit book: Book, numbers: [Int]) {
  make(edit book, :order_lessons(numbers.map(number => book.lessons[number - 1].id)))
}

pub fn add_word(edit book: Book, spelling: Str, meaning: Str, number: Int = 0) {
  new = NewEntry { spelling, meaning, lesson: lesson(book, number) }
  make(edit book, :add_entry(new, keeps_links: false))
}

pub fn move_word(edit book: Book, spelling: Str, number: Int) {
  make(edit book, :move_entry(entry_id(book, spelling), lesson(book, number)))
}

pub fn correct(edit book: Book, spelling: Str, now: Str) {
  make(edit book, :respell(entry_id(book, spelling), now))
}

pub fn reword(edit book: Book, spelling: Str, meaning: Str) {
  was = copy book.entries[entry_id(book, spelling)]
  make(edit book, :describe_entry(was.id, meaning, was.register, was.note))
}

pub fn describe(edit book: Book, spelling: Str, register: Register, note: Str = "") {
  was = copy book.entries[entry_id(book, spelling)]
  make(edit book, :describe_entry(was.id, was.meaning, register, note))
}

pub fn remove_word(edit book: Book, spelling: Str, meaning: Str = "") {
  make(edit book, :remove_entry(entry_id(book, spelling, meaning)))
}

pub fn link_words(edit book: Book, one: Str, other: Str) {
  make(edit book, :pair(entry_id(book, one), entry_id(book, other)))
}

// As the form does it, starting from how the sentence is read now.
pub fn rewrite(edit book: Book, text: Str, now: Str, english: Str = "") {
  was = copy book.sentences[sentence_id(book, text)]
  translation = if english == "" { was.translation } else { english }
  make(edit book, :edit_sentence(was.id, now, was.words, translation))
}

pub fn choose(edit book: Book, text: Str, at: Int, meaning: Str) {
  id = sentence_id(book, text)
  spelled = unicode.lower(book.sentences[id].words[at].text)
  make(edit book, :choose_meaning(id, at, entry_id(book, spelled, meaning)))
}

pub fn add_sentence(edit book: Book, text: Str, english: Str = "English.", number: Int = 0) {
  make(edit book, :add_sentence(text, [], english, lesson(book, number)))
}

pub fn place(edit book: Book, text: Str, number: Int) {
  make(edit book, :place_sentence(sentence_id(book, text), lesson(book, number)))
}

pub fn delete(edit book: Book, text: Str) {
  make(edit book, :remove_sentence(sentence_id(book, text)))
}

pub fn approve(edit book: Book, text: Str, speaker: Str = "Mele") {
  make(edit book, :approve(copy book.sentences[sentence_id(book, text)], speaker))
}

pub fn ask(edit book: Book, text: Str, comment: Str, speaker: Str = "Mele") {
  make(edit book, :ask_for_change(sentence_id(book, text), speaker, comment))
}

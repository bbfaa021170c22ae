// Random work on a small book, where everything often collides.
import ../../batches { batches }
import ../../book { Book, NewEntry }
import ../../change { Change, changed }
import ../../combining { Combination, Incoming, combined }
import ../../tracking { tracked }
import ../work { add_sentence, add_word, approve, bring_in, download, link_words, make }
import ../work { new_version, preview }

pub table Spelling | text: Str {
  short            | "ai"
  long             | "āi"
  stop             | "ʻai"
  capital          | "Ai"
  other            | "le"
  phrase           | "ai ʻai"
}

pub type Pick = Int where 0 <= it <= 5
pub type Who = Int where 0 <= it <= 2

pub type Work =
  | add_lesson
  | rename_lesson(Pick, title: Pick)
  | put_last(Pick)
  | remove_lesson(Pick)
  | add_word(Spelling, meaning: Who, lesson: Pick, keeps_links: Bool)
  | describe(Pick, meaning: Who, is_respectful: Bool, note: Who)
  | respell(Pick, Spelling)
  | move_word(Pick, lesson: Pick)
  | remove_word(Pick)
  | link(Pick, Pick)
  | unlink(Pick)
  | add_sentence([Spelling; 2], lesson: Pick)
  | rewrite(Pick, [Spelling; 2])
  | translate(Pick, english: Who)
  | place(Pick, lesson: Pick)
  | delete(Pick)
  | choose(Pick, at: Who, word: Pick)
  | split(Pick)
  | approve(Pick, speaker: Who)
  | ask(Pick, comment: Who)

pub fn one_of<T: Copy>(all: [T], pick: Int) -> T? {
  if all.is_empty() { none } else { all[pick % all.size] }
}

fn change_for(book: Book, work: Work) -> Change? {
  (words, sentences) = (book.entries.keys(), book.sentences.values())
  lessons = book.lessons.map(lesson => lesson.id)
  match work {
    :add_lesson => :add_lesson("New")
    :rename_lesson(at, title) => :rename_lesson(try one_of(lessons, at), "{title}")
    :put_last(at) => :order_lessons([try one_of(lessons, at)])
    :remove_lesson(at) => :remove_lesson(try one_of(lessons, at))
    :add_word(spelled, meaning, at, keeps_links) => :add_entry(
      NewEntry { spelling: spelled.text, meaning: "{meaning}", lesson: lessons.get(at) },
      keeps_links,
    )
    :describe(at, meaning, is_respectful, note) => :describe_entry(
      try one_of(words, at),
      "{meaning}",
      if is_respectful { :respectful } else { :everyday },
      "{note}",
    )
    :respell(at, spelled) => :respell(try one_of(words, at), spelled.text)
    :move_word(at, to) => :move_entry(try one_of(words, at), lessons.get(to))
    :remove_word(at) => :remove_entry(try one_of(words, at))
    :link(at, to) => :pair(try one_of(words, at), try one_of(words, to))
    :unlink(at) => one_of(book.pairs, at).map(pair => Change.unpair(pair.everyday, pair.respectful))
    :add_sentence(parts, at) =>
      :add_sentence("{parts[0].text} {parts[1].text}.", [], "0", lessons.get(at))
    :rewrite(at, parts) => one_of(sentences, at).map(it => {
      Change.edit_sentence(it.id, "{parts[0].text} {parts[1].text}.", it.words, it.translation)
    })
    :translate(at, english) =>
      one_of(sentences, at).map(it => Change.edit_sentence(it.id, it.text(), [], "{english}"))
    :place(at, to) => :place_sentence((try one_of(sentences, at)).id, lessons.get(to))
    :delete(at) => :remove_sentence((try one_of(sentences, at)).id)
    :choose(at, place, word) =>
      :choose_meaning((try one_of(sentences, at)).id, place, try one_of(words, word))
    :split(at) => :split_phrase((try one_of(sentences, at)).id, 0)
    :approve(at, speaker) => :approve(try one_of(sentences, at), "Speaker {speaker}")
    :ask(at, comment) => :ask_for_change((try one_of(sentences, at)).id, "Mele", "{comment}")
  }
}

// Work that doesn't apply to this book, or that it refuses, is skipped.
pub fn do_work(edit book: Book, work: Work) {
  change = change_for(book, work) else return
  book = tracked(book, changed(book, change) catch _ { return })
}

pub fn small_book() -> Book {
  var book = Book()
  for title in ["A", "B", "C"] { make(edit book, :add_lesson(title)) }
  add_word(edit book, "ai", "0", 1)
  add_word(edit book, "ʻai", "0", 2)
  make(
    edit book,
    :add_entry(NewEntry { spelling: "le", meaning: "1", register: :respectful }, false),
  )
  link_words(edit book, "ai", "le")
  for text in ["Ai ʻai.", "Le ai.", "Āi le."] { add_sentence(edit book, text, "0", 2) }
  approve(edit book, "Ai ʻai.")
  download(edit book)
}

// The clashes take the `picks` in turn, and true picks theirs.
pub fn with_picks(book: Book, file: Book, picks: [Bool]) -> Combination {
  clashes = preview(book, file).notes.clashes.keys()
  chosen = Set.of(
    List
      .filled_by(clashes.size, at => at)
      .filter(at => picks[at % picks.size])
      .map(at => clashes[at])
  )
  versions = (new_version(), new_version())
  combined(book, Incoming { file, versions, picks: chosen })
}

// Most of these steps send sentences back or approve them, so that there are often lines.
pub type Round =
  | work(Who, Work)
  | correct(Who, word: Pick, Spelling)
  | move(Who, word: Pick, lesson: Pick)
  | approve_all(Who)
  | press(Who)
  | bring_in(Who, from: Who, picks: [Bool; 3])

pub fn play(edit books: List<Book>, round: Round) {
  match round {
    :work(who, work) => do_work(edit books[who], work)
    :correct(who, at, spelled) => do_work(edit books[who], :respell(at, spelled))
    :move(who, at, to) => do_work(edit books[who], :move_word(at, to))
    :approve_all(who) => for at in 0..=5 { do_work(edit books[who], :approve(at, 0)) }
    :press(who) => if copy batches(books[who]).first() is some(batch) {
      make(edit books[who], :approve_batch(batch.sentences, "Mele"))
    }
    :bring_in(who, from, picks) => {
      file = download(edit books[from])
      books[who] = (with_picks(books[who], file, picks) catch :nothing_new { return }).after
    }
  }
}

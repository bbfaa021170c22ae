// A book as large as the page is meant for: 1,500 words, and 2,000 sentences of eight words each.
import ../batches { batches }
import ../book { Book }
import ../entry { Entry, EntryId, Lesson, LessonId }
import ../export
import ../helpers { approve_all }
import ../sentence { Sentence, SentenceId }
import ../tracking { tracked }
import ../undoing { Steps }
import ../word { Word }
import ./work { bring_in, download, make, preview }
import ../past

const syllables = ["fa", "ʻe", "gi", "lō", "mu", "na", "pe", "sī", "to", "vu", "la", "tā"]

// A different made-up word for each number below 20,736.
fn made_up(number: Int) -> Text {
  [1, 12, 144, 1728].map(place => syllables[number / place % 12]).join("")
}

pub fn large_book() -> Book {
  lessons = List.filled_by(50, at => Lesson { id: LessonId(at + 1), title: "Lesson {at + 1}" })
  entries = List.filled_by(1500, at => Entry {
    id: EntryId(100 + at),
    spelling: made_up(at),
    meaning: "meaning {at}",
    lesson: lessons[at / 30].id,
  })

  sentences = List.filled_by(2000, at => Sentence {
    id: SentenceId(2000 + at),
    words: List.filled_by(8, place => {
      entry = entries[if place == 0 { at % 3 } else { (at * 7 + place * 211) % 1500 }]
      Word { text: entry.spelling, after: if place == 7 { "." } else { " " }, entry: entry.id }
    }),
    translation: "This is the English for sentence {at}.",
    lesson: lessons[at / 40].id,
  })

  words = Map.of(entries, each => (each.id, each))
  book.assembled(lessons, words, Map.of(sentences, each => (each.id, each)), [], 4000, past.Past {})
    else panic("it breaks a claim")
}

// Each round reviews a fifth of the sentences, and changes 40 more, and 43 words.
pub fn busy_round(edit book: Book, round: Int) {
  before = copy book
  for at in 0..20 {
    id = book.entries.key_at((round * 20 + at) % 1500)
    book.describe_entry(id, "meaning {round} {at}", :everyday, "A note from round {round}.")
    book.move_entry(book.entries.key_at((round * 37 + at * 3) % 1500), book.lessons[round % 50].id)
  }

  for at in 0..3 {
    book.respell(book.entries.key_at(round * 3 + at), made_up(2000 + round * 3 + at))
  }

  book = tracked(before, book)

  corrected = copy book
  for at in 0..40 {
    was = copy book.sentences.value_at((round * 40 + at) % 2000)
    book.edit_sentence(was.id, was.text().replace(".", "!"), "New English {round} {at}.", was.words)
  }

  for at in 0..400 {
    book.approve(copy book.sentences.value_at((round * 400 + at) % 2000), "Speaker {round % 3}")
  }

  book = tracked(corrected, book)
}

test "after fifty exchanges, a large book takes less than half of a browser's five million characters" {
  set_time_limit(300s)
  var mine = large_book()
  var theirs = download(edit mine)
  for round in 0..50 {
    if round % 2 == 0 {
      busy_round(edit theirs, round)
      _ = bring_in(edit mine, edit theirs)
    } else {
      busy_round(edit mine, round)
      _ = bring_in(edit theirs, edit mine)
    }
  }

  expect export.to_file(theirs).char_count() < 2_500_000
}

test "a common word's correction goes to a copy as one line, and its approvals all come back" {
  set_time_limit(120s)
  var mine = large_book()
  approve_all(edit mine)
  var theirs = download(edit mine)
  make(edit mine, :respell(EntryId(100), "fāfā"))
  _ = bring_in(edit theirs, edit mine)
  [line] = batches(theirs) else panic("there isn't just one line")
  expect line.sentences.size == mine.sentences.count((_, each) => each.uses(EntryId(100)))
  expect line.sentences.size > 600

  make(edit theirs, :approve_batch(line.sentences, "Sione"))
  expect bring_in(edit mine, edit theirs) == 0
  expect mine.sentences.count((_, each) => each.review == :approved("Sione")) == line.sentences.size
  expect mine.sentences.all((_, each) => each.is_approved())
}

test "approvals of a whole book cross with a common word's correction, and Undo takes them back" {
  set_time_limit(120s)
  var mine = large_book()
  var theirs = download(edit mine)
  approve_all(edit theirs)
  theirs = tracked(mine, theirs)
  make(edit mine, :respell(EntryId(100), "fāfā"))
  found = preview(mine, download(edit theirs))
  [line] = batches(found.after) else panic("there isn't just one line")
  expect line.sentences.size == mine.sentences.count((_, each) => each.uses(EntryId(100)))

  var steps = Steps()
  steps.record_copy(found)
  expect steps.undo(found.after) == found.before and steps.redo(found.before) == found.after
}

// The course that a first visit opens with. It has one of each kind of trouble that the book
// catches: a misspelled word, a word that's used too soon, an open question and a missing word.
import ./book { Book, NewEntry }
import ./entry { EntryId, LessonId, Register }
import ./matching

const speaker = "Sample speaker"

// Whether a book still has approvals that no real speaker gave.
pub fn is_in(book: Book) -> Bool {
  book.sentences.any((_, each) => each.review == :approved(speaker))
}

// This is blank for a book that doesn't have the sample's words.
pub fn sentence_to_try(book: Book) -> Text {
  text = "ʻO loʻo moe loʻu tamā i le fale."
  if matching.match_text(text, book.entries).all(word => word.entry is not none) {
    text
  } else {
    ""
  }
}

pub fn course() -> Book {
  var book = Book()
  fill(edit book) catch _ { panic("the sample course was refused") }
  book
}

fn fill(edit book: Book) {
  greetings = book.add_lesson("Greetings")
  family = book.add_lesson("Family")
  home = book.add_lesson("At home")
  food = book.add_lesson("Food and drink")

  add_words(edit book, greetings, [
    ("tālofa", "hello"),
    ("tōfā", "goodbye"),
    ("faʻafetai", "thank you"),
    ("lava", "very"),
    ("faʻafetai lava", "thank you very much"),
    ("ʻo ā mai ʻoe", "how are you"),
    ("manuia", "well"),
    ("Sina", "a woman’s name"),
  ])
  add_words(edit book, family, [
    ("ʻo", "noun marker"), ("le", "the"), ("ai", "who"), ("loʻu", "my"), ("lou", "your"),
    ("igoa", "name"), ("tamā", "father"), ("tina", "mother"), ("tama", "boy"), ("teine", "girl"),
    ("lenei", "this"),
  ])
  add_words(edit book, home, [
    ("ʻo loʻo", "is …-ing"), ("moe", "sleep"), ("i", "in"), ("fale", "house"), ("aliʻi", "chief"),
  ])
  add_words(edit book, food, [
    ("ʻai", "eat"), ("meaʻai", "food"), ("vai", "water"), ("lelei", "good"), ("lē", "not"),
    ("e", "present tense"), ("ʻua", "is now"), ("lava", "enough"),
  ])
  add_words(edit book, none, [("iʻa", "fish"), ("inu", "drink")])

  add_respectful(edit book, "soifua", "goodbye", greetings)
  add_respectful(edit book, "suafa", "name", family)
  add_respectful(edit book, "maota", "house", home)
  add_respectful(edit book, "tōfā", "sleep", home)
  add_respectful(edit book, "taumafa", "eat", food)

  add_approved(edit book, "Tālofa lava, Sina!", "Hello, Sina!", greetings, ["very"])
  add_approved(edit book, "ʻO ā mai ʻoe?", "How are you?", greetings)
  add_approved(edit book, "Manuia, faʻafetai lava.", "I’m well, thank you very much.", greetings)
  add_approved(edit book, "Tōfā soifua.", "Goodbye.", greetings, ["goodbye"])
  add_approved(edit book, "ʻO ai lou suafa?", "What is your name?", family)
  add_approved(edit book, "ʻO Sina loʻu igoa.", "My name is Sina.", family)
  add_approved(edit book, "ʻO loʻu tamā lenei.", "This is my father.", family)
  add_approved(edit book, "ʻO Sina lou tina.", "Sina is your mother.", family)
  add_approved(
    edit book,
    "ʻO loʻo moe le tama i le fale.",
    "The boy is sleeping in the house.",
    home,
  )
  add_approved(
    edit book,
    "ʻO loʻo tōfā le aliʻi i le maota.",
    "The chief is sleeping in the house.",
    home,
    ["sleep"],
  )
  add_approved(edit book, "ʻO loʻo ʻai le teine.", "The girl is eating.", home)
  add_approved(edit book, "E lelei le meaʻai.", "The food is good.", food)
  add_approved(edit book, "E lē lelei le vai.", "The water isn’t good.", none)

  misspelled = book.add_sentence("ʻO loʻu tina lenei.", "This is my mother.", family)
  book.ask_for_change(misspelled, speaker, "Mother is tinā, with a long ā. Tina is a wedge.")
  _ = book.add_sentence("ʻO loʻo taumafa le aliʻi.", "The chief is eating.", food)
  _ = book.add_sentence("ʻUa lava le vai.", "There is enough water.", food)
  _ = book.add_sentence("ʻO loʻo moe le pusi.", "The cat is sleeping.", none)
}

fn add_words(edit book: Book, lesson: LessonId?, words: [(Str, Str)]) {
  for (spelling, meaning) in words { _ = book.add_entry(NewEntry { spelling, meaning, lesson }) }
}

// The word is linked to the everyday one that has its meaning.
fn add_respectful(edit book: Book, spelling: Str, meaning: Str, lesson: LessonId) {
  everyday = book.entries.values().first_where(each => each.meaning == meaning)?.id
    else panic("no everyday word has this meaning")
  respectful = book.add_entry(NewEntry { spelling, meaning, register: :respectful, lesson })
  book.pair(everyday, respectful)
}

// `answers` are the meanings of the sentence's words that have several.
fn add_approved(
  edit book: Book,
  text: Str,
  translation: Str,
  lesson: LessonId?,
  answers: [Str] = [],
) {
  id = book.add_sentence(text, translation, lesson)
  for at, word in copy book.sentences[id].words {
    for meaning in entry.meanings(book.entries, word.text) {
      if answers.has(book.entries[meaning].meaning) { book.choose_meaning(id, at, meaning) }
    }
  }

  book.approve(copy book.sentences[id], speaker)
}

import ./helpers { approve_all, gloss, teach, write }
import ./readiness
import ./sample

test "words that differ only by a mark are separate entries, even with one meaning" {
  var book = Book()
  for typed in ["ai", "āi", "'ai", "a'i"] { _ = teach(edit book, typed, "eat") }
  expect book.entries.values().map(each => each.spelling) == ["ai", "āi", "ʻai", "aʻi"]
}

test "an entry that repeats another's spelling and meaning is refused" {
  var book = Book()
  _ = teach(edit book, "faʻi", "banana")
  expect teach(edit book, " Fa'i ", "Banana") fails :already_listed("faʻi", "banana")
}

test "a spelling is kept without its final punctuation, and never loses an apostrophe" {
  expect headword("'O ā mai 'oe?") == "ʻO ā mai ʻoe"
  expect headword("fa'") fails :stray_sign
  expect headword("fale2") fails :stray_sign
  expect headword(" ?") fails :no_spelling
}

test "a loose bar is refused wherever it's typed, in a spelling, a correction, a sentence or an edit" {
  (bar, at) = (each("\u{af}", "\u{2c9}", "\u{203e}"), each(0..=8))
  typed = "le tama."[..at] + bar + "le tama."[at..]
  var book = Book()
  (boy, id) = (teach(edit book, "tama", "boy"), write(edit book, "le tama."))
  expect teach(edit book, typed, "father") fails :loose_bar
  expect book.respell(boy, typed) fails :loose_bar
  expect write(edit book, typed) fails :loose_bar
  expect retype(edit book, id, typed) fails :loose_bar
}

test "a new entry is found in the sentences that were missing it" {
  var book = Book()
  id = write(edit book, "Le vai, le fale.")
  _ = teach(edit book, "le", "the")
  expect gloss(book, id) == "the | ? | the | ?"
}

test "a new phrase takes over from its words, and can be read word by word again" {
  var book = Book()
  _ = teach(edit book, "faʻafetai", "thanks")
  _ = teach(edit book, "lava", "very")
  id = write(edit book, "Faʻafetai lava, Sina.")
  _ = teach(edit book, "faʻafetai lava", "many thanks")
  expect gloss(book, id) == "many thanks | ?"

  book.split_phrase(id, 0)
  _ = teach(edit book, "Sina", "a name")
  expect gloss(book, id) == "thanks | very | a name"

  book.join_phrase(id, "faʻafetai lava")
  expect gloss(book, id) == "many thanks | a name"
  expect book.sentences[id].text() == "Faʻafetai lava, Sina."
}

test "a saved sentence keeps an older phrase that a new one overlaps" {
  var book = Book()
  _ = teach(edit book, "le fale", "the house")
  older = write(edit book, "ʻO le fale.")
  _ = teach(edit book, "ʻo le", "it is the")
  newer = write(edit book, "ʻO le fale!")
  expect (gloss(book, older), gloss(book, newer)) == ("? | the house", "it is the | ?")
}

test "a second meaning makes the sentences ask, and a third leaves their answers alone" {
  var book = Book()
  _ = teach(edit book, "lava", "very")
  id = write(edit book, "Lava lava")
  enough = teach(edit book, "lava", "enough")
  expect gloss(book, id) == "? | ?"

  book.choose_meaning(id, 1, enough)
  _ = teach(edit book, "lava", "self")
  expect gloss(book, id) == "? | enough"
}

test "the sentences needn't ask, if whoever adds the second meaning answers for them" {
  var book = Book()
  _ = teach(edit book, "lava", "very")
  id = write(edit book, "Lava")
  _ = book.add_entry(NewEntry { spelling: "lava", meaning: "enough" }, keeps_links: true)
  expect gloss(book, id) == "very"
}

test "a phrase that's read word by word stays so when a new meaning doesn't make it ask" {
  var book = Book()
  _ = (teach(edit book, "faʻafetai", "thanks"), teach(edit book, "lava", "very"))
  _ = teach(edit book, "faʻafetai lava", "many thanks")
  is_third = each(false, true)
  if is_third { _ = teach(edit book, "faʻafetai lava", "no, thank you") }
  id = write(edit book, "Faʻafetai lava.")
  book.split_phrase(id, 0)
  approve_all(edit book)

  new = NewEntry { spelling: "faʻafetai lava", meaning: "that will do" }
  _ = book.add_entry(new, keeps_links: not is_third)
  expect gloss(book, id) == "thanks | very" and book.sentences[id].is_approved()
}

test "a word can't be linked to one that differs by a mark" {
  var book = Book()
  father = teach(edit book, "tamā", "father")
  id = write(edit book, "tama")
  expect book.choose_meaning(id, 0, father) fails :changed_meanwhile
}

test "a sentence needs words and a translation" {
  var book = Book()
  expect book.add_sentence(each("", "12!"), "Twelve!", none) fails :no_words
  expect book.add_sentence("Tālofa", " ", none) fails :no_translation
  expect book.add_sentence("ā".repeat(401), "Long", none) fails :too_long
  expect book.add_sentence("Tālofa", "Hello", LessonId(9)) fails :gone
  expect book == Book()
}

test "400 characters can be typed, and a correction isn't held up by a sentence that has them" {
  var book = Book()
  expect headword("ā".repeat(400)) == "ā".repeat(400)
  expect headword("ā".repeat(401)) fails :too_long

  eat = teach(edit book, "ai", "eat")
  id = write(edit book, "ai " + "ā".repeat(397))
  book.respell(eat, "ʻai")
  longer = book.sentences[id].text()
  expect longer == "ʻai " + "ā".repeat(397)
  expect book.edit_sentence(id, longer + ".", "Eat.") fails :too_long
}

test "the English of a sentence that a correction made too long can be edited, and its Samoan can't" {
  var book = Book()
  thanks = teach(edit book, "faafetai", "thank you")
  id = write(edit book, "faafetai ".repeat(43) + "faafetai.")
  book.respell(thanks, "faʻafetai")
  was = copy book.sentences[id]
  expect was.text().char_count() == 440

  book.edit_sentence(id, was.text(), "Thanks.", was.words)
  expect book.sentences[id].words == was.words and book.sentences[id].translation == "Thanks."
  expect book.edit_sentence(id, was.text().replace(".", "!"), "Thanks.", was.words) fails :too_long
}

test "a sentence is approved by a named speaker, as they saw it, once its words have meanings" {
  var book = Book()
  id = write(edit book, "Tālofa")
  unmatched = copy book.sentences[id]
  expect book.approve(unmatched, "Mele") fails :not_all_linked

  _ = teach(edit book, "tālofa", "hello")
  expect book.approve(unmatched, "Mele") fails :changed_meanwhile
  matched = copy book.sentences[id]
  expect book.approve(matched, " ") fails :no_speaker
  book.approve(matched, " Mele ")
  expect book.sentences[id].review == :approved("Mele")
}

test "editing a sentence or its meanings sends it back, and saving it unchanged doesn't" {
  var book = Book()
  _ = teach(edit book, "lava", "very")
  (edited, relinked) = (write(edit book, "Lava."), write(edit book, "Lava!"))
  approve_all(edit book)
  book.edit_sentence(edited, " Lava. ", "A translation.")
  book.place_sentence(edited, book.add_lesson("Greetings"))
  expect book.sentences[edited].is_approved()

  book.edit_sentence(edited, "Lava.", "Very.")
  _ = teach(edit book, "lava", "enough")
  expect book.sentences[edited].reasons() == [:edited("Lava.", "A translation.")]
  expect book.sentences[relinked].reasons() == [:relinked("lava")]
}

test "another meaning is among the reasons of a sentence that a move had sent back" {
  var book = Book()
  very = teach(edit book, "lava", "very")
  id = write(edit book, "Lava.")
  approve_all(edit book)
  book.move_entry(very, book.add_lesson("One"))
  expect book.sentences[id].awaits_only_words()

  book.choose_meaning(id, 0, teach(edit book, "lava", "enough"))
  expect book.sentences[id].reasons() == [:moved("lava", "One"), :relinked("lava")]
  expect not book.sentences[id].awaits_only_words()
}

// Edits a sentence as its form does, starting from how it's read now.
fn retype(edit book: Book, id: SentenceId, text: Str) {
  was = copy book.sentences[id]
  book.edit_sentence(id, text, was.translation, was.words)
}

test "an edit keeps a phrase word by word, so its untaught word still holds up the lesson" {
  var book = Book()
  (first, second) = (book.add_lesson("One"), book.add_lesson("Two"))
  _ = teach(edit book, "ʻo le ā", "will", first)
  _ = teach(edit book, "ʻo", "marker", first)
  _ = teach(edit book, "le", "the", first)
  _ = teach(edit book, "lenei", "this", first)
  _ = teach(edit book, "lenā", "that", first)
  _ = teach(edit book, "ā", "what", second)
  id = write(edit book, "ʻO le ā lenei?", first)
  book.split_phrase(id, 0)
  expect readiness.earliest_lesson(book, book.sentences[id].words) == 2

  retype(edit book, id, "ʻO le ā lenā?")
  expect gloss(book, id) == "marker | the | what | that"
  expect readiness.earliest_lesson(book, book.sentences[id].words) == 2
  approve_all(edit book)
  expect not readiness.standing(book, first).is_ready()
}

test "a phrase that an edit makes, by a word or by taking out a comma, is preferred" {
  var book = sample.course()
  id = write(edit book, each("Manuia, faʻafetai.", "Manuia, faʻafetai, lava."))
  retype(edit book, id, "Manuia, faʻafetai lava.")
  expect gloss(book, id) == "well | thank you very much"
}

test "a speaker's comment waits for a change, and is still there after it" {
  var book = Book()
  id = write(edit book, "Talofa")
  book.ask_for_change(id, "Mele", "Long ā.")
  expect book.sentences[id].needs_a_change()

  book.edit_sentence(id, "Tālofa", "Hello")
  expect not book.sentences[id].needs_a_change()
  expect book.sentences[id].reasons().has(:comment("Mele", "Long ā."))
}

test "a request outlasts a move, its lesson, and a correction that leaves its text as it is" {
  var book = Book()
  (first, second) = (book.add_lesson("One"), book.add_lesson("Two"))
  name = teach(edit book, "sina", "a name", first)
  id = write(edit book, "Sina", first)
  book.ask_for_change(id, "Mele", "Say more.")
  match each(0..3) {
    0 => book.move_entry(name, second)
    1 => book.remove_lesson(first)
    else => book.respell(name, "Sina")
  }

  expect book.sentences[id].needs_a_change()
}

test "a newer request takes the place of an older one, which goes into the history" {
  var book = Book()
  hello = teach(edit book, "tālofa", "hello")
  id = write(edit book, "Tālofa")
  book.ask_for_change(id, "Mele", "Too short.")
  book.ask_for_change(id, "Sione", "Add a name.")
  book.move_entry(hello, book.add_lesson("One"))
  expect book.sentences[id].request() == Request { speaker: "Sione", text: "Add a name." }
  expect book.sentences[id].history()
    == [:added, :comment("Mele", "Too short."), :moved("tālofa", "One")]

  approve_all(edit book)
  expect book.sentences[id].request() is none
}

test "a request is met by giving a word another meaning" {
  var book = Book()
  (very, enough) = (teach(edit book, "lava", "very"), teach(edit book, "lava", "enough"))
  id = write(edit book, "Lava")
  book.choose_meaning(id, 0, very)
  book.ask_for_change(id, "Mele", "Here it means enough.")
  book.choose_meaning(id, 0, very)
  expect book.sentences[id].needs_a_change()

  book.choose_meaning(id, 0, enough)
  expect not book.sentences[id].needs_a_change()
  expect book.sentences[id].reasons()
    == [:added, :comment("Mele", "Here it means enough."), :relinked("Lava")]
}

test "a correction touches only the words that are linked to that entry" {
  var book = Book()
  boy = teach(edit book, "tama", "boy")
  father = teach(edit book, "tama", "father")
  (both, only_boy) = (write(edit book, "Tama, tama, tama."), write(edit book, "tama"))
  book.choose_meaning(both, 0, father)
  book.choose_meaning(both, 1, boy)
  book.choose_meaning(only_boy, 0, boy)
  book.approve(copy book.sentences[only_boy], "Mele")

  book.respell(father, "tamā")
  expect book.sentences[both].text() == "Tamā, tama, tama."
  expect book.sentences[only_boy].text() == "tama" and book.sentences[only_boy].is_approved()

  // The third word may have meant either, so it isn't given to the meaning that's left.
  expect gloss(book, both) == "father | boy | ?"
}

test "a correction doesn't move a capital from inside a word to its start" {
  (wrong, correct) = each(("faʻa-Samoa", "faʻa-Sāmoa"), ("faʻaSamoa", "faʻaSāmoa"))
  var book = Book()
  custom = teach(edit book, wrong, "the Samoan way")
  id = write(edit book, "E lelei le {wrong}.")
  book.respell(custom, correct)
  expect book.sentences[id].text() == "E lelei le {correct}."
}

test "a word that's corrected to another's spelling isn't merged with it" {
  var book = Book()
  _ = teach(edit book, "tōfā", "goodbye")
  sleep = teach(edit book, "tofa", "sleep")
  id = write(edit book, "Tofa, tōfā.")
  book.respell(sleep, "tōfā")
  expect book.sentences[id].text() == "Tōfā, tōfā." and gloss(book, id) == "sleep | goodbye"
}

test "a second meaning that comes by a correction leaves the first one's sentences approved" {
  var book = Book()
  _ = teach(edit book, "tōfā", "goodbye")
  sleep = teach(edit book, "tofa", "sleep")
  id = write(edit book, "Tōfā.")
  approve_all(edit book)
  book.respell(sleep, "tōfā")
  expect gloss(book, id) == "goodbye" and book.sentences[id].is_approved()

  later = write(edit book, "Tōfā!")
  expect gloss(book, later) == "?"
}

test "a correction joins no phrase, whether it corrects the phrase or one of its words" {
  (of_word, of_phrase) = each(("faafetai", "faʻafetai lava"), ("faʻafetai", "faafetai lava"))
  var book = Book()
  (thanks, _) = (teach(edit book, of_word, "thanks"), teach(edit book, "lava", "very"))
  phrase = teach(edit book, of_phrase, "many thanks")
  id = write(edit book, "{of_word} lava")
  book.respell(thanks, "faʻafetai")
  book.respell(phrase, "faʻafetai lava")
  expect book.sentences[id].text() == "faʻafetai lava" and gloss(book, id) == "thanks | very"
}

test "a correction can't make two entries the same" {
  var book = Book()
  _ = teach(edit book, "tinā", "mother")
  misspelled = teach(edit book, "tina", "mother")
  expect book.respell(misspelled, "tinā") fails :already_listed("tinā", "mother")
}

test "moving a word or correcting it sends back its sentences, and doing neither doesn't" {
  var book = Book()
  lesson = book.add_lesson("Family")
  mother = teach(edit book, "tina", "mother")
  _ = teach(edit book, "teine", "girl")
  (using, other) = (write(edit book, "Tina"), write(edit book, "Teine"))
  approve_all(edit book)
  book.move_entry(mother, none)
  book.respell(mother, " tina ")
  expect book.sentences[using].is_approved()

  book.move_entry(mother, lesson)
  book.respell(mother, "tinā")
  expect book.sentences[using].reasons() == [:moved("tina", "Family"), :respelled("tina", "tinā")]
  expect book.sentences[other].is_approved()
}

test "an everyday word is linked to respectful ones, both ways and only once" {
  var book = Book()
  (house, sleep) = (teach(edit book, "fale", "house"), teach(edit book, "moe", "sleep"))
  polite = book.add_entry(NewEntry { spelling: "maota", meaning: "house", register: :respectful })
  book.pair(polite, house)
  book.pair(house, polite)
  expect book.counterparts(house).map(each => each.spelling) == ["maota"]
  expect book.counterparts(polite).map(each => each.spelling) == ["fale"]
  expect book.pair(house, each(house, sleep)) fails :not_counterparts
  expect book.describe_entry(polite, "house", :everyday, "") fails :still_paired

  book.remove_entry(polite)
  expect book.counterparts(house).is_empty()
}

test "making a word respectful ends no approval" {
  var book = Book()
  house = teach(edit book, "maota", "house")
  id = write(edit book, "Maota")
  approve_all(edit book)
  book.describe_entry(house, "house", :respectful, "")
  expect book.sentences[id].is_approved()
}

test "removing an entry leaves its sentences asking, and doesn't give them another meaning" {
  var book = Book()
  very = teach(edit book, "lava", "very")
  id = write(edit book, "Lava!")
  _ = book.add_entry(NewEntry { spelling: "lava", meaning: "enough" }, keeps_links: true)
  approve_all(edit book)
  book.remove_entry(very)
  expect gloss(book, id) == "?" and book.sentences[id].text() == "Lava!"
  expect not book.sentences[id].is_approved()
}

test "lessons can be put in any order" {
  var book = Book()
  ids = ["A", "B", "C"].map(title => book.add_lesson(title))
  book.order_lessons([ids[1], ids[0], ids[2]])
  expect book.lessons.map(lesson => lesson.title) == ["B", "A", "C"]

  // A lesson that the order leaves out comes first.
  book.order_lessons([ids[0], ids[1]])
  expect book.lessons.map(lesson => lesson.title) == ["C", "A", "B"]
}

test "removing a lesson keeps its words and sentences, and counts as moving the words" {
  var book = Book()
  (first, second) = (book.add_lesson("One"), book.add_lesson("Two"))
  water = teach(edit book, "vai", "water", first)
  _ = teach(edit book, "le", "the", second)
  (using, other) = (write(edit book, "Vai", second), write(edit book, "Le", first))
  approve_all(edit book)
  book.remove_lesson(first)
  expect book.lesson_number(second) == 1 and book.entries[water].lesson is none
  expect book.sentences[using].reasons() == [:moved("vai", none)]
  expect book.sentences[other].lesson is none and book.sentences[other].is_approved()
}

test "a sentence can't be added twice, except to another lesson" {
  var book = Book()
  _ = write(edit book, "'O ai?")
  expect write(edit book, "ʻO ai?") fails :already_written
  lesson = book.add_lesson("Names")
  _ = write(edit book, "ʻO ai?", lesson)
}

// None of these is a letter of its own, though Unicode counts several as letters.
const marks_and_signs = ["ʻ", "'", "ʼ", "ʿ", "ˈ", "\u{a78c}", "\u{304}", " ", "-", "?"]

type Sign = Int where 0 <= it < marks_and_signs.size

test "a spelling that has only marks and signs is no spelling, but they may be among letters" (
  signs: [Sign; 3],
) {
  typed = signs.map(at => marks_and_signs[at]).join("")
  expect headword(typed) fails :no_spelling
  expect headword("ʻa{typed}e") returns _
}

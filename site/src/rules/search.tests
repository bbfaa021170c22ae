import ./helpers { gloss, teach, write }

table Vowel | short: Str | long: Str {
  a         | "a"        | "ā"
  e         | "e"        | "ē"
  i         | "i"        | "ī"
  o         | "o"        | "ō"
  u         | "u"        | "ū"
}

data Syllable { vowel: Vowel, is_long: Bool, has_stop: Bool }

fn marked(syllable: Syllable) -> Text {
  "{if syllable.has_stop { "ʻ" } else { "" }}{if syllable.is_long { syllable.vowel.long } else { syllable.vowel.short }}"
}

test "a word and its unmarked twin stay apart, and a search for either finds both" (
  syllables: [Syllable; 3],
) {
  with_marks = "t" + syllables.map(marked).join("")
  without = "t" + syllables.map(each => "{each.vowel.short}").join("")
  if with_marks == without { return }
  var book = Book()
  (first, second) = (teach(edit book, with_marks, "x"), teach(edit book, without, "x"))
  expect entries(book, with_marks).map(each => each.id) == [first, second]
  expect entries(book, without).map(each => each.id) == [second, first]

  (older, newer) = (write(edit book, "ʻO le {with_marks}."), write(edit book, "Le {without} lea."))
  _ = write(edit book, "Le fale.")
  expect sentences(book, each(with_marks, without)).map(each => each.id) == [newer, older]
}

test "a glottal stop that's pasted as a prime or a half ring isn't lost, and doesn't hide its word" {
  var book = Book()
  _ = (teach(edit book, "ai", "who"), teach(edit book, "ʻai", "eat"))
  id = write(edit book, "′ai")
  expect (gloss(book, id), entries(book, "ʿai").size) == ("eat", 2)
}

// These don't come from spelling.stet. They're what Stet's own search takes for an apostrophe, and
// then the quotation marks, primes, half rings, saltillos and accents that look like one.
const folded_to_apostrophe = "'ʻʼ‘’′\u{ff07}"
const like_an_apostrophe = "‛\u{2035}ʽʿʾ\u{2b9}\u{2c8}\u{a78b}\u{a78c}`´\u{2ca}\u{2cb}\u{ff40}"

test "whichever sign a glottal stop is written with, it's the same word in a list, sentence or search" {
  sign = each((folded_to_apostrophe + like_an_apostrophe).char_list())
  var book = Book()
  (who, eat) = (teach(edit book, "ai", "who"), teach(edit book, "ʻai", "eat"))
  banana = teach(edit book, "fa{sign}i", "banana")
  expect book.entries[banana].spelling == "faʻi"

  id = write(edit book, "{sign}Ai fa{sign}i.")
  expect gloss(book, id) == "eat | banana" and book.sentences[id].text() == "ʻAi faʻi."
  expect entries(book, "{sign}ai").map(each => each.id) == [eat, who, banana]
  expect sentences(book, "fa{sign}i").size == 1
}

table Gap | text: Str {
  space   | " "
  stop    | "."
  comma   | ", "
  query   | "?"
  shout   | " ! "
  several | "?!..."
}

// One of the gaps goes before each word, and the last goes at the end.
fn punctuated(words: [Str], gaps: [Gap; 4]) -> Text {
  var text = ""
  for at, each in words { text.add("{gaps[at].text}{each}") }
  text + gaps[3].text
}

test "however the book and a search are punctuated, the same things are found, in the same order" (
  kept: [Gap; 4],
  asked: [Gap; 4],
) {
  var book = Book()
  longer = teach(edit book, "e le{kept[0].text}tamā", "longer")
  short = teach(edit book, "le{kept[1].text}tama", "boy")
  long = teach(edit book, "le{kept[2].text}tamā", "father")
  _ = teach(edit book, "letamā", "run together")
  english = teach(edit book, "ioe", punctuated(["yes", "of", "course"], kept))
  id = book.add_sentence(
    punctuated(["E", "le", "tamā"], kept),
    punctuated(["Not", "a", "dad"], kept),
    none,
  )
  _ = write(edit book, "Letamā.")

  expect entries(book, punctuated(["le", "tamā"], asked)).map(each => each.id)
    == [long, short, longer]
  expect entries(book, punctuated(["le", "tama"], asked)).map(each => each.id)
    == [short, long, longer]
  expect entries(book, punctuated(["of", "course"], asked)).map(each => each.id) == [english]
  expect sentences(book, punctuated(["le", "tama"], asked)).map(each => each.id) == [id]
  expect sentences(book, punctuated(["not", "a", "dad"], asked)).map(each => each.id) == [id]
}

test "other signs still count in a search, and punctuation makes no look-alike" {
  var book = Book()
  _ = (teach(edit book, "faʻa-Sāmoa", "custom"), teach(edit book, "manuia, lava", "well"))
  expect entries(book, "faa samoa").is_empty() and entries(book, "faa-samoa").size == 1
  expect lists.look_alikes(book, "manuia lava").is_empty()
}

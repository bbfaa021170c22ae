import ./helpers { gloss, teach, write }

table Vowel | short: Str | long: Str {
  a         | "a"        | "ā"
  e         | "e"        | "ē"
  i         | "i"        | "ī"
  o         | "o"        | "ō"
  u         | "u"        | "ū"
}

data Syllable { vowel: Vowel, is_long: Bool, has_stop: Bool }

fn marked(syllable: Syllable) -> Text {
  "{if syllable.has_stop { "ʻ" } else { "" }}{if syllable.is_long { syllable.vowel.long } else { syllable.vowel.short }}"
}

test "a word and its unmarked twin stay apart, and a search for either finds both" (
  syllables: [Syllable; 3],
) {
  with_marks = "t" + syllables.map(marked).join("")
  without = "t" + syllables.map(each => "{each.vowel.short}").join("")
  if with_marks == without { return }
  var book = Book()
  (first, second) = (teach(edit book, with_marks, "x"), teach(edit book, without, "x"))
  expect entries(book, with_marks).map(each => each.id) == [first, second]
  expect entries(book, without).map(each => each.id) == [second, first]

  (older, newer) = (write(edit book, "ʻO le {with_marks}."), write(edit book, "Le {without} lea."))
  _ = write(edit book, "Le fale.")
  expect sentences(book, each(with_marks, without)).map(each => each.id) == [newer, older]
}

test "a glottal stop that's pasted as a prime or a half ring isn't lost, and doesn't hide its word" {
  var book = Book()
  _ = (teach(edit book, "ai", "who"), teach(edit book, "ʻai", "eat"))
  id = write(edit book, "′ai")
  expect (gloss(book, id), entries(book, "ʿai").size) == ("eat", 2)
}

import ./helpers { approve_all, teach, write }

test "a sentence can appear once its last word has been taught" {
  var book = Book()
  lessons = ["One", "Two", "Three"].map(title => book.add_lesson(title))
  _ = teach(edit book, "vai", "water", lessons[1])
  _ = teach(edit book, "le", "the", lessons[0])
  _ = teach(edit book, "fale", "house")
  expect earliest_lesson(book, book.read("le")) == 1
  expect earliest_lesson(book, book.read("vai le")) == 2
  expect earliest_lesson(book, book.read("le fale")) is none
  expect earliest_lesson(book, book.read("le pusi")) is none
}

test "teaching one meaning, or a word that looks alike, doesn't teach another" {
  var book = Book()
  (first, second) = (book.add_lesson("One"), book.add_lesson("Two"))
  _ = teach(edit book, "lava", "very", first)
  enough = teach(edit book, "lava", "enough", second)
  _ = teach(edit book, "tama", "boy", first)
  id = write(edit book, "Lava", first)
  expect earliest_lesson(book, book.sentences[id].words) is none
  expect earliest_lesson(book, book.read("tamā")) is none

  book.choose_meaning(id, 0, enough)
  expect earliest_lesson(book, book.sentences[id].words) == 2
}

test "a lesson is ready once it has sentences, all approved and made of taught words" {
  var book = Book()
  (first, second) = (book.add_lesson("One"), book.add_lesson("Two"))
  water = teach(edit book, "vai", "water", second)
  expect not standing(book, first).is_ready()

  _ = write(edit book, "Vai", first)
  approve_all(edit book)
  expect standing(book, first)
    == Standing { sentences: 1, untaught: 1, unmatched: 0, unapproved: 0 }

  book.move_entry(water, first)
  expect standing(book, first)
    == Standing { sentences: 1, untaught: 0, unmatched: 0, unapproved: 1 }

  approve_all(edit book)
  expect standing(book, first).is_ready()
}

test "a word that isn't listed holds up its lesson" {
  var book = Book()
  lesson = book.add_lesson("One")
  _ = write(edit book, "Pusi", lesson)
  expect standing(book, lesson)
    == Standing { sentences: 1, untaught: 0, unmatched: 1, unapproved: 1 }
}

test "a word is warned of before its lesson, but not in it, after it or outside the course" {
  var book = Book()
  lessons = ["One", "Two", "Three"].map(title => book.add_lesson(title))
  _ = teach(edit book, "vai", "water", lessons[1])
  _ = teach(edit book, "fale", "house")
  [water, house, unlisted] = book.read("vai fale pusi") else panic("it has three words")
  expect lessons.map(lesson => is_untaught(book, lesson, water)) == [true, false, false]
  expect lessons.all(lesson => is_untaught(book, lesson, house))
  expect not is_untaught(book, lessons[0], unlisted) and not is_untaught(book, none, house)
}

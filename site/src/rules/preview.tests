import ./helpers { approve_all, teach, write }

test "a move's preview has each sentence that uses the word, and the lessons that it holds up" {
  var book = Book()
  (first, second) = (book.add_lesson("One"), book.add_lesson("Two"))
  water = teach(edit book, "vai", "water", first)
  _ = teach(edit book, "le", "the", first)
  (placed, spare) = (write(edit book, "Le vai", first), write(edit book, "Vai"))
  _ = write(edit book, "Le", second)
  approve_all(edit book)

  after = changed(book, :move_entry(water, second))
  expect affected(book, after) == [placed, spare]
  expect ready_only_in(book, after).map(lesson => lesson.title) == ["One"]
  expect ready_only_in(after, book).is_empty()
}

test "reordering lessons shows the sentences that would come too early" {
  var book = Book()
  (first, second) = (book.add_lesson("One"), book.add_lesson("Two"))
  _ = teach(edit book, "vai", "water", first)
  _ = write(edit book, "Vai", first)
  later = write(edit book, "Vai!", second)
  expect affected(book, changed(book, :order_lessons([second, first]))) == [later]
}

test "a correction's preview tells its own sentences from its namesake's" {
  var book = Book()
  father = teach(edit book, "tama", "father")
  boy = teach(edit book, "tama", "boy")
  (his, other) = (write(edit book, "Tama."), write(edit book, "Tama!"))
  book.choose_meaning(his, 0, father)
  book.choose_meaning(other, 0, boy)
  expect affected(book, changed(book, :respell(father, "tamā"))) == [his]
  expect with_namesakes(book, book.entries[father]).map(each => each.id) == [other]
}

test "a lesson that's removed gets no notice, and one that needed its words does" {
  var book = Book()
  (first, second) = (book.add_lesson("One"), book.add_lesson("Two"))
  _ = teach(edit book, "vai", "water", first)
  _ = (write(edit book, "Vai", first), write(edit book, "Vai!", second))
  approve_all(edit book)
  expect ready_only_in(book, changed(book, :remove_lesson(first))).map(each => each.id) == [second]
}

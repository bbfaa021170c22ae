import ./helpers { gloss, teach, write }
import ./sample

test "a book reads back as it was saved" {
  expect from_file(to_file(sample.course())) == sample.course()
}

test "a file from the first version opens, with a request that came before a move" {
  saved = `{"lessons":[{"id":1,"title":"One"}],"entries":[[2,{"id":2,"spelling":"tina",`
    + `"meaning":"mother","register":"everyday","note":"","lesson":1}]],"sentences":[[3,{"id":3,`
    + `"words":[{"before":"","text":"Tina","after":".","entry":2}],"translation":"Mother.",`
    + `"lesson":1,"review":{"waiting":["added",{"comment":["Mele","Long a."]},`
    + `{"moved":["tina","One"]}]}}]],"pairs":[],"next_id":4}`
  opened = from_file(saved) else panic("it didn't open")
  expect opened.sentences.values()[0].request()?.text == "Long a."
}

test "a book that was saved with loose bars opens as it was, and its English can be edited" {
  saved = `{"lessons":[],"entries":[[1,{"id":1,"spelling":"tama","meaning":"boy"}],`
    + `[2,{"id":2,"spelling":"ta¯ma","meaning":"father"}]],"sentences":[[3,{"id":3,`
    + `"words":[{"before":"","text":"Tama","after":"¯.","entry":1}],"translation":"Father."}]],`
    + `"pairs":[],"next_id":4}`
  var book = from_file(saved) else panic("it didn't open")
  expect book.entries.values().map(each => each.spelling) == ["tama", "ta¯ma"]

  id = book.sentences.keys()[0]
  book.edit_sentence(id, "Tama¯.", "Dad.")
  expect book.sentences[id].text() == "Tama¯." and gloss(book, id) == "boy"
  expect book.sentences[id].translation == "Dad."
}

test "other JSON isn't taken for a book" {
  expect from_file(each("", "\{}", "[]", `{"lessons":[]}`)) is none
}

test "a file is refused if it links a word to one that differs by a mark" {
  saved = to_file(sample.course())
  expect saved.contains(`"text":"tamā"`)
  expect from_file(saved.replace(`"text":"tamā"`, `"text":"tama"`)) is none
}

test "a file is refused if it pairs two everyday words" {
  saved = to_file(sample.course())
  expect from_file(saved.replace(`"register":"respectful"`, `"register":"everyday"`)) is none
}

test "a file is refused if it approves a sentence with an unlinked word" {
  var book = Book()
  _ = write(edit book, "Pusi")
  saved = to_file(book)
  waiting = `{"waiting":["added"]}`
  expect saved.contains(waiting) and from_file(saved) == book
  expect from_file(saved.replace(waiting, `{"approved":"Mele"}`)) is none

  _ = teach(edit book, "pusi", "cat")
  opened =
    from_file(to_file(book).replace(waiting, `{"approved":"Mele"}`)) else panic("it didn't open")
  expect opened.sentences.values()[0].is_approved()
}

test "a file is refused if what's added next would take the place of something in it" {
  var book = Book()
  _ = teach(edit book, "pusi", "cat")
  saved = to_file(book)
  expect saved.contains(`"next_id":2`)
  expect from_file(saved.replace(`"next_id":2`, `"next_id":1`)) is none
}

test "the word list has each word's marks, counterparts and lesson" {
  lines = word_list(sample.course()).lines().map(line => line.replace(`"`, ""))
  expect lines.size == 40
  expect lines[1..3] == ["ai,who,Everyday,,2,", "ʻai,eat,Everyday,taumafa,4,"]
  expect lines.has("inu,drink,Everyday,,,")
}

import ./book { NewEntry }
import ./change { Change, changed }
import ./helpers { approve_all, gloss, teach, write }
import ./readiness
import ./sample

test "a book reads back as it was saved" {
  expect from_file(to_file(sample.course())) == sample.course()
}

test "a file from the first version opens, with a request that came before a move" {
  saved = `{"lessons":[{"id":1,"title":"One"}],"entries":[[2,{"id":2,"spelling":"tina",`
    + `"meaning":"mother","register":"everyday","note":"","lesson":1}]],"sentences":[[3,{"id":3,`
    + `"words":[{"before":"","text":"Tina","after":".","entry":2}],"translation":"Mother.",`
    + `"lesson":1,"review":{"waiting":["added",{"comment":["Mele","Long a."]},`
    + `{"moved":["tina","One"]}]}}]],"pairs":[],"next_id":4}`
  opened = from_file(saved) else panic("it didn't open")
  expect opened.sentences.values()[0].request()?.text == "Long a."
}

test "a book that was saved with loose bars opens as it was, and its English can be edited" {
  saved = `{"lessons":[],"entries":[[1,{"id":1,"spelling":"tama","meaning":"boy"}],`
    + `[2,{"id":2,"spelling":"ta¯ma","meaning":"father"}]],"sentences":[[3,{"id":3,`
    + `"words":[{"before":"","text":"Tama","after":"¯.","entry":1}],"translation":"Father."}]],`
    + `"pairs":[],"next_id":4}`
  var book = from_file(saved) else panic("it didn't open")
  expect book.entries.values().map(each => each.spelling) == ["tama", "ta¯ma"]

  id = book.sentences.keys()[0]
  book.edit_sentence(id, "Tama¯.", "Dad.")
  expect book.sentences[id].text() == "Tama¯." and gloss(book, id) == "boy"
  expect book.sentences[id].translation == "Dad."
}

test "other JSON isn't taken for a book" {
  expect from_file(each("", "\{}", "[]", `{"lessons":[]}`)) is none
}

test "a file is refused if it links a word to one that differs by a mark" {
  saved = to_file(sample.course())
  expect saved.contains(`"text":"tamā"`)
  expect from_file(saved.replace(`"text":"tamā"`, `"text":"tama"`)) is none
}

test "a file is refused if it pairs two everyday words" {
  saved = to_file(sample.course())
  expect from_file(saved.replace(`"register":"respectful"`, `"register":"everyday"`)) is none
}

test "a file is refused if it approves a sentence with an unlinked word" {
  var book = Book()
  _ = write(edit book, "Pusi")
  saved = to_file(book)
  waiting = `{"waiting":["added"]}`
  expect saved.contains(waiting) and from_file(saved) == book
  expect from_file(saved.replace(waiting, `{"approved":"Mele"}`)) is none

  _ = teach(edit book, "pusi", "cat")
  opened =
    from_file(to_file(book).replace(waiting, `{"approved":"Mele"}`)) else panic("it didn't open")
  expect opened.sentences.values()[0].is_approved()
}

test "a file is refused if what's added next would take the place of something in it" {
  var book = Book()
  _ = teach(edit book, "pusi", "cat")
  saved = to_file(book)
  expect saved.contains(`"next_id":2`)
  expect from_file(saved.replace(`"next_id":2`, `"next_id":1`)) is none
}

const additions: List<Change> = [
  :add_lesson("Two"),
  :add_entry(NewEntry { spelling: "vai", meaning: "water" }, keeps_links: false),
  :add_sentence("Vai.", [], "Water.", none),
  :add_sentence("Vai!", [], "Water!", none),
]

test "a file opens up to the limit on ids, and then each addition is saved or refused as full" {
  next_id =
    each(Int.min_value(), -1, 1, 1 << 53, Int.max_value() - 3, Int.max_value() - 1, Int.max_value())
  opened =
    from_file(`{"lessons":[],"entries":[],"sentences":[],"pairs":[],"next_id":` + "{next_id}}")
  expect (opened is none) == (next_id > 9223372036854775806)

  var book = opened else return
  first = each(0..additions.size)
  for added in 0..additions.size {
    change = additions[(first + added) % additions.size]
    if next_id > 9223372036854775805 - added {
      expect changed(book, change) fails :full
    } else {
      book = changed(book, change)
    }

    expect from_file(to_file(book)) == book
    expect lists.newest_first(book).size == book.sentences.size
  }
}

test "no file leads to a lesson that's ready with a sentence of no words, approved then or later" {
  var book = Book()
  lesson = book.add_lesson("One")
  _ = (teach(edit book, "vai", "water", lesson), write(edit book, "Vai", lesson))
  if each(false, true) { approve_all(edit book) }
  water = `{"before":"","text":"Vai","after":"","entry":2}`
  expect to_file(book).contains(water)

  words = each(water, "")
  is_ready = if from_file(to_file(book).replace(water, words)) is some(opened) {
    approved = changed(opened, :approve(opened.sentences.values()[0], "Mele"))
    readiness.standing(approved, lesson).is_ready()
  } else {
    false
  }

  expect is_ready == (words != "")
}

test "the word list has each word's marks, counterparts and lesson" {
  lines = word_list(sample.course()).lines().map(line => line.replace(`"`, ""))
  expect lines.size == 40
  expect lines[1..3] == ["ai,who,Everyday,,2,", "ʻai,eat,Everyday,taumafa,4,"]
  expect lines.has("inu,drink,Everyday,,,")
}

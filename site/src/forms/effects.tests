import test_tabs { BrowserTab, css, open_tab }
import ../page_helpers { store_book }
import ../rules/helpers { approve_all, teach, write }

with test_tabs

fn open_book(book: Book, address: Str) -> BrowserTab {
  tab = open_tab(address)
  store_book(tab, book, is_heard: false)
  tab.reload()
  tab
}

test "forty lessons that stop being ready share a notice, and leave the rest in sight" {
  set_time_limit(120s)
  var book = Book()
  lessons = List.filled_by(40, at => book.add_lesson("Topic {at + 1}"))
  the = teach(edit book, "le", "the", lessons[0])
  _ = teach(edit book, "fale", "house", lessons[0])
  for lesson in lessons { _ = write(edit book, "Le fale.", lesson) }
  approve_all(edit book)

  tab = open_book(book, "/words/{Int(the)}")
  tab.resize(1280, 800)
  tab.click("Correct spelling")
  tab.type(css("#spelling"), "lē")
  numbers = List.filled_by(40, at => "{at + 1}").join(", ")
  expect tab.texts(css(".effects .alert")) == ["40 lessons will no longer be ready: {numbers}."]
  expect tab.texts(css(".effects h3")) == ["This affects 40 sentences"]

  dialog = tab.bounding_box(css("dialog"))
  expect dialog.y + dialog.height <= 800
  for part in [".effects h3", ".effects li:nth-child(1 of :has(p))", "dialog footer"] {
    box = tab.bounding_box(css(part))
    expect dialog.y <= box.y and box.y + box.height <= dialog.y + dialog.height
  }
}

test "lessons that become ready share a notice too, by the numbers that they'll have" {
  var book = Book()
  lessons = ["A", "B", "C", "D", "E"].map(title => book.add_lesson(title))
  _ = teach(edit book, "le", "the", lessons[0])
  _ = teach(edit book, "vai", "water", lessons[4])
  for lesson in lessons[1..3] { _ = write(edit book, "Vai.", lesson) }
  _ = write(edit book, "Le vai.", lessons[4])
  approve_all(edit book)

  tab = open_book(book, "/")
  tab.click("Reorder")
  tab.drag(css(".lesson-order span", text: "5. E"), css(".lesson-order span", text: "1. A"))
  expect tab.texts(css(".effects .alert"))
    == ["“E” will no longer be ready.", "2 lessons will be ready: 3, 4."]
}

import test_tabs { css, open_tab }
import ../page_helpers { store_text }

with test_tabs

test "a downloaded book opens in another browser, once that's confirmed" {
  mine = open_tab("/lessons/1")
  mine.click("Delete Tōfā soifua.")
  mine.click("Backup")
  mine.click("Download the book")
  saved = mine.downloads()[0]
  expect saved.name == "samoan-word-book-2027-03-01.json"

  theirs = open_tab("/backup", browser: "speaker")
  theirs.add_file("book.json", "application/json", saved.body)
  theirs.drop_files("Open a file", ["book.json"])
  theirs.click("Replace it")
  theirs.click("Course")
  expect theirs.texts(css("#summary")) == ["1 of 4 lessons ready · 39 words · 16 sentences"]
}

test "a file that isn't a book changes nothing" {
  tab = open_tab("/backup")
  tab.add_file("other.json", "application/json", "\{}".bytes)
  tab.drop_files("Open a file", ["other.json"])
  expect tab.texts(css(".card [role=alert]"))
    == ["“other.json” isn’t a word book, or it has been damaged. Nothing was changed."]
  expect tab.is_disabled("Undo")
}

const wordless =
  `{"lessons":[{"id":1,"title":"One"}],"entries":[],"sentences":[[2,{"id":2,"words":[],`
    + `"translation":"Hello","lesson":1,"review":{"approved":"Mele"}}]],"pairs":[],"next_id":3}`

const out_of_ids =
  `{"lessons":[],"entries":[],"sentences":[],"pairs":[],"next_id":9223372036854775807}`

test "a file is damaged if it has a sentence with no words, or a next_id that's too large" {
  tab = open_tab("/backup")
  tab.add_file("book.json", "application/json", each(wordless, out_of_ids).bytes)
  tab.drop_files("Open a file", ["book.json"])
  expect tab.texts(css(".card [role=alert]"))
    == ["“book.json” isn’t a word book, or it has been damaged. Nothing was changed."]
  expect tab.is_disabled("Undo") and tab.count(css("dialog")) == 0
}

test "a book uses its last id, then refuses to add with a message, and still opens" {
  tab = open_tab("/")
  store_text(tab, out_of_ids.replace("807", "805"))
  for title in ["Last", "One too many"] {
    tab.click("Add a lesson")
    tab.type("Title", title)
    tab.press("enter")
  }

  expect tab.texts(css("dialog [role=alert]"))
    == ["This book is full, so nothing more can be added."]
  tab.reload()
  tab.click("Last")
  expect tab.address() == "/lessons/9223372036854775805" and tab.texts(css("h1")) == ["1 Last"]
}

test "starting an empty book can be declined or undone, and each screen then says what's missing" {
  tab = open_tab("/")
  tab.click("Start an empty book")
  tab.click("Cancel")
  expect tab.count(css(".sample-notice")) == 1

  tab.click("Start an empty book")
  tab.click("Replace it")
  expect tab.texts(css("#summary")) == ["0 of 0 lessons ready · 0 words · 0 sentences"]
  expect tab.count(css(".sample-notice")) == 0 and tab.value(css("#trial")) == ""
  tab.click("Words")
  expect tab.is_visible("There are no words yet.")
  tab.click(css("nav a", text: "Sentences"))
  expect tab.is_visible("There are no sentences yet.")
  tab.click(css("nav a", showing: "Review"))
  expect tab.is_visible("Mālō! Nothing is waiting for you.")

  tab.click("Undo")
  expect tab.texts(css("nav .badge")) == ["3"]
}

test "a book that can't be read can still be downloaded after the sample has been changed" {
  tab = open_tab("/lessons/1")
  store_text(tab, "damaged")
  tab.click("Delete Tōfā soifua.")
  tab.click("Backup")
  tab.click("Download what was saved")
  expect tab.downloads()[0].text() == "damaged"
}

type Successor = changed_sample | same_sample | empty_book | another_tabs

test "whatever takes an unreadable book's place, Backup offers that book, and only if there is one" {
  tab = open_tab("/backup")
  expect not tab.is_visible("Download what was saved")
  unreadable = each("damaged", `{"lessons":"of a later version"}`)
  store_text(tab, unreadable)
  match each(Successor.all) {
    :changed_sample => {
      tab.visit("/lessons/1")
      tab.click("Delete Tōfā soifua.")
      tab.click("Undo")
      tab.visit("/backup")
    }
    :same_sample => {
      tab.click("Bring back the sample")
      tab.click("Replace it")
    }
    :empty_book => {
      tab.click("Start an empty book")
      tab.click("Replace it")
    }
    :another_tabs => open_tab("/lessons/1").click("Delete Tōfā soifua.")
  }

  tab.click("Download what was saved")
  expect tab.downloads()[0].text() == unreadable
}

test "the word list downloads as a spreadsheet, with a heading row" {
  tab = open_tab("/backup")
  tab.click("Word list as a spreadsheet")
  sheet = tab.downloads()[0]
  rows = sheet.text().lines().map(row => "{row}")
  expect sheet.name == "samoan-word-book-2027-03-01.csv" and rows.size == 40
  expect rows[..2] == ["Samoan,Meaning,Used as,Counterparts,Lesson,Note", "ai,who,Everyday,,2,"]
  expect sheet.body.starts_with("\u{feff}")
}

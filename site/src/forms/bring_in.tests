// The ticket's cases. Each side works on its book in storage, and the rest is done on the page.
import test_tabs { BrowserTab, css, open_tab }
import ../rules/combining/work { add_sentence, add_word, approve, ask, choose, correct, delete }
import ../rules/combining/work { describe, make, move_word, place, remove_word, reword, rewrite }
import ../rules/book { NewEntry }
import ../rules/export
import ../rules/helpers { entry_id, gloss, sentence_id }
import ../rules/sample
import ../rules/sentence { Sentence }

with test_tabs

fn saved(tab: BrowserTab) -> Book {
  export.from_file(tab.stored(:unsent, "book") else "") else panic("no book is saved")
}

fn work_in(tab: BrowserTab, work: fn(edit Book)) {
  var book = saved(tab)
  work(edit book)
  tab.store(:unsent, "book", export.to_file(book))
}

fn download(tab: BrowserTab) -> Text {
  tab.click("Download the book")
  tab.downloads().last()?.text() else panic("nothing was downloaded")
}

fn give(tab: BrowserTab, button: Str, file: Str) {
  tab.add_file("copy.json", "application/json", file.bytes)
  tab.drop_files(button, ["copy.json"])
}

fn offer(tab: BrowserTab, file: Str) { give(tab, "Bring in a copy", file) }

fn opening(file: Str, browser: Str) -> BrowserTab {
  tab = open_tab("/backup", browser: browser)
  give(tab, "Open a file", file)
  tab.click("Replace it")
  tab
}

fn two_browsers() -> (BrowserTab, BrowserTab) {
  mine = open_tab("/backup")
  (mine, opening(download(mine), "copy"))
}

// How many are added, changed, removed, approved, asked for, and won't hold.
fn counts(tab: BrowserTab) -> Text {
  tab.texts(css(".count")).map(each => "{each.cut_last(' ').1 else ""}").join("")
}

fn opened(tab: BrowserTab, count: Str) -> List<Text> {
  tab.click(css("summary", text: count))
  lines = tab.texts(css("details[open] li"))
  tab.click(css("summary", text: count))
  lines
}

fn clashes(tab: BrowserTab) -> List<Text> { tab.texts(css(".clash legend")) }

fn notice(tab: BrowserTab) -> Text {
  tab.texts(css(".card [role=alert], dialog [role=status]")).join("")
}

const nothing_new = "“copy.json” wasn’t brought in. It has nothing new for this book."

fn sentence(tab: BrowserTab, text: Str) -> Sentence {
  book = saved(tab)
  book.sentences[sentence_id(book, text)]
}

fn course(tab: BrowserTab) -> List<Text> {
  tab.click("Course")
  lines = tab.texts(css("#summary, .lesson-heading .badge"))
  tab.click("Backup")
  lines
}

const eating = "ʻO loʻo taumafa le aliʻi."
const enough = "ʻUa lava le vai."

test "1: both sides' work is kept, one Undo takes it back, and it can be brought in just once" {
  set_time_limit(120s)
  (mine, theirs) = two_browsers()
  work_in(theirs, (edit book) => {
    choose(edit book, enough, 1, "enough")
    for text in [enough, eating] { approve(edit book, text) }
  })

  work_in(mine, (edit book) => {
    place(edit book, "ʻO loʻo ʻai le teine.", 4)
    add_word(edit book, "pusi", "cat", 3)
  })

  (file, before) = (download(theirs), saved(mine))
  for round in 0..2 {
    offer(mine, file)
    expect clashes(mine).is_empty() and counts(mine) == "(0)(1)(0)(2)(0)(0)"
    expect mine.texts(css("dialog .alert")) == ["“Food and drink” will be ready."]
    expect opened(mine, "Approved (2)")
      == ["{eating} · Mele’s approval", "{enough} · Mele’s approval"]
    expect round == 1 or saved(mine) == before
    mine.click("Bring it in")
    expect course(mine)
      == ["3 of 4 lessons ready · 40 words · 17 sentences", "Ready", "Not ready", "Ready", "Ready"]
    expect [enough, eating].all(text => sentence(mine, text).review == :approved("Mele"))
    if round == 1 { break }

    mine.click("Undo")
    expect course(mine) == [
      "2 of 4 lessons ready · 40 words · 17 sentences",
      "Ready",
      "Not ready",
      "Ready",
      "Not ready",
    ]
  }

  after = saved(mine)
  offer(mine, file)
  expect notice(mine) == nothing_new and saved(mine) == after
}

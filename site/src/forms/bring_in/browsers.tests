// Shorthand for passing files between browsers, and for reading back what the page then shows.
import test_tabs { BrowserTab, css, open_tab }
import ../../page_helpers { saved_book }
import ../../rules/helpers { sentence_id }
import ../../rules/sentence { Sentence }

pub fn download(tab: BrowserTab) -> Text {
  tab.click("Backup")
  tab.click("Download the book")
  tab.downloads().last()?.text() else panic("nothing was downloaded")
}

pub fn give(tab: BrowserTab, button: Str, file: Str) {
  tab.click("Backup")
  tab.add_file("copy.json", "application/json", file.bytes)
  tab.drop_files(button, ["copy.json"])
}

pub fn offer(tab: BrowserTab, file: Str) { give(tab, "Bring in a copy", file) }

// A tab in another browser, which has opened this file.
pub fn opening(file: Str, browser: Str) -> BrowserTab {
  tab = open_tab("/backup", browser: browser)
  give(tab, "Open a file", file)
  tab.click("Replace it")
  tab
}

pub fn two_browsers() -> (BrowserTab, BrowserTab) {
  mine = open_tab("/backup")
  (mine, opening(download(mine), "copy"))
}

pub fn exchange(from: BrowserTab, to: BrowserTab) {
  offer(to, download(from))
  to.click("Bring it in")
}

// Each brings in the download that the other made before hearing from them.
pub fn cross(one: BrowserTab, other: BrowserTab) {
  files = (download(one), download(other))
  for (tab, file) in [(one, files.1), (other, files.0)] {
    offer(tab, file)
    tab.click("Bring it in")
  }
}

// How many are added, changed, removed, approved, asked for, and won't hold.
pub fn counts(tab: BrowserTab) -> Text {
  tab.texts(css(".count")).map(each => "{each.cut_last(' ').1 else ""}").join("")
}

// The lines that one of those counts opens to.
pub fn opened(tab: BrowserTab, count: Str) -> List<Text> {
  tab.click(css("summary", text: count))
  lines = tab.texts(css("details[open] li"))
  tab.click(css("summary", text: count))
  lines
}

pub fn clashes(tab: BrowserTab) -> List<Text> { tab.texts(css(".clash legend")) }

pub fn notice(tab: BrowserTab) -> Text {
  tab.texts(css(".card [role=alert], dialog [role=status]")).join("")
}

pub const nothing_new = "“copy.json” wasn’t brought in. It has nothing new for this book."

pub fn saved_sentence(tab: BrowserTab, text: Str) -> Sentence {
  book = saved_book(tab)
  book.sentences[sentence_id(book, text)]
}

// The saved words that the sample doesn't have.
pub fn new_words(tab: BrowserTab) -> List<Text> {
  saved_book(tab).entries
    .values()
    .filter(each => Int(each.id) > 60)
    .map(each => each.spelling)
    .sorted()
}

// Course's summary, and whether each lesson is ready.
pub fn course(tab: BrowserTab) -> List<Text> {
  tab.click("Course")
  tab.texts(css("#summary, .lesson-heading .badge"))
}

pub const eating = "ʻO loʻo taumafa le aliʻi."
pub const enough = "ʻUa lava le vai."
pub const goodbye = "Tōfā soifua."

pub fn reasons(tab: BrowserTab, text: Str) -> List<Text> {
  tab.visit("/review")
  tab.texts(css("#waiting [aria-label='{text}'] .reasons li"))
}

// Each of Review's lines, with its button and its sentences.
pub fn lines(tab: BrowserTab) -> List<Text> {
  tab.visit("/review")
  if tab.is_visible(css(".batch summary")) { tab.click(css(".batch summary")) }
  tab.texts(css(".batch :is(summary, button, li [lang=sm])"))
}

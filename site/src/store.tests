// Undo and Redo, in one tab and in two that work on the same book.
import test_tabs { BrowserTab, css, open_tab, wait }
import ./page_helpers { saved_book, saved_json, store_text }

with test_tabs

test "deleting can be undone and redone, and only the latest toast offers to" {
  tab = open_tab("/lessons/1")
  tab.click("Delete Tōfā soifua.")
  tab.click("Delete ʻO ā mai ʻoe?")
  expect tab.count(css(".toast")) == 1
  tab.click("Undo that")
  expect tab.count(css(".sentence")) == 3
  tab.click("Undo")
  expect tab.count(css(".sentence")) == 4 and tab.is_disabled("Undo")
  tab.click("Redo")
  expect tab.count(css(".sentence")) == 3
}

test "Undo goes back fifty changes" {
  set_time_limit(120s)
  tab = open_tab("/lessons/1")
  for number in 1..=51 {
    tab.click("Rename")
    tab.type("Title", "Title {number}")
    tab.press("enter")
    wait(1s)
  }

  for _ in 0..50 { tab.click("Undo") }
  expect tab.texts(css("h1")) == ["1 Title 1"] and tab.is_disabled("Undo")
}

test "two tabs keep each other's work, and Undo in one can't erase the other's" {
  (one, other) = (open_tab("/lessons/1"), open_tab("/lessons/1"))
  one.click("Delete Tōfā soifua.")
  other.click("Delete ʻO ā mai ʻoe?")
  expect one.count(css(".sentence")) == 2 and other.count(css(".sentence")) == 2
  expect one.is_disabled("Undo") and not one.is_visible("Undo that")
  expect other.is_visible("Undo that")
}

fn rename_unheard(tab: BrowserTab) {
  store_text(tab, saved_json(tab).replace("Greetings", "Theirs"), is_heard: false)
}

test "Undo and Redo don't erase work that their tab hadn't heard of" {
  button = each("Undo", "Undo that", "Redo")
  tab = open_tab("/lessons/1")
  tab.click("Delete Tōfā soifua.")
  if button == "Redo" { tab.click("Undo") }
  rename_unheard(tab)
  tab.click(button)
  expect tab.texts(css("h1")) == ["1 Theirs"]
  expect tab.is_disabled("Undo") and tab.is_disabled("Redo")
}

test "undoing a new book brings back the work that its tab hadn't heard of" {
  tab = open_tab("/lessons/1")
  tab.click("Delete Tōfā soifua.")
  tab.click("Course")
  tab.click("Start an empty book")
  rename_unheard(tab)
  tab.click("Replace it")
  tab.click("Undo")
  expect tab.texts(css("ol h2")).first() == "Theirs"
}

test "a download is nothing to undo, in this tab or another, and Undo doesn't forget it" {
  tab = open_tab("/lessons/1")
  tab.click("Delete Tōfā soifua.")
  downloader = if each(false, true) { open_tab("/backup") } else { tab }
  downloader.click("Backup")
  downloader.click("Download the book")
  sent = export.from_file(downloader.downloads()[0].text()) else panic("it didn't open")

  tab.click("Undo")
  kept = saved_book(tab)
  expect kept.sentences.size == 17 and tab.is_disabled("Undo")
  expect kept.past.versions == sent.past.versions and sent.past.versions.size == 1
}

// Undo and other tabs, while the storage fills up and has room again.
import test_tabs { BrowserTab, css, open_tab, wait }
import ./page_helpers { add_lesson, saved_book, saved_json, store_book }
import ./rules/book { Book }
import ./rules/export
import ./rules/helpers { titles }

with test_tabs

type Press = add | undo | redo | download | start_again

fn press(tab: BrowserTab, pressed: Press, title: Str) {
  wait(1s)
  match pressed {
    :add => add_lesson(tab, title)
    :undo => if tab.is_enabled("Undo") { tab.click("Undo") }
    :redo => if tab.is_enabled("Redo") { tab.click("Redo") }
    :download | :start_again => {
      tab.click("Backup")
      tab.click(if pressed == :download { "Download the book" } else { "Start an empty book" })
      if pressed == :start_again { tab.click("Replace it") }
      tab.click("Course")
    }
  }
}

test "a tab whose save has failed never erases what another saves, and says that it isn't saving" {
  set_time_limit(180s)
  (first, second) = (open_tab("/"), open_tab("/"))
  store_book(first, Book())
  press(first, :add, "Saved")
  first.set_storage_full(true)
  press(first, each(Press.add, Press.undo, Press.download, Press.start_again), "Unsaved")
  first.set_storage_full(false)
  press(second, :add, "Theirs")

  start = each(0..Press.all.size)
  for step in 0..Press.all.size {
    press(first, Press.all[(start + step) % Press.all.size], "Later")
    expect titles(saved_book(second)) == ["Saved", "Theirs"]
    expect second.texts(css("ol h2")) == ["Saved", "Theirs"]
    expect first.is_visible("Download the book now")
  }
}

test "Undo and Redo never erase work that their tab hasn't heard of, even after a failed save" {
  tab = open_tab("/")
  store_book(tab, Book())
  has_failed = each(false, true)
  tab.set_storage_full(has_failed)
  for pressed in [Press.add, Press.add, Press.undo] { press(tab, pressed, "Mine") }
  tab.set_storage_full(false)
  var theirs = Book()
  _ = (theirs.add_lesson("Mine"), theirs.add_lesson("Theirs"))
  store_book(tab, theirs, is_heard: false)
  press(tab, each(Press.undo, Press.redo), "")
  expect titles(saved_book(tab)) == ["Mine", "Theirs"]
  expect tab.is_disabled("Undo") and tab.is_disabled("Redo")
  expect tab.is_visible("Download the book now") == has_failed
}

test "a download in another tab doesn't end Undo in one whose save has failed" {
  (first, second) = (open_tab("/"), open_tab("/"))
  first.set_storage_full(true)
  for title in ["One", "Two"] { press(first, :add, title) }
  first.set_storage_full(false)
  press(second, :download, "")
  press(first, :undo, "")
  expect first.texts(css("ol h2")).last() == "One"
  expect saved_json(second) == second.downloads()[0].text()
}

test "once there's room, Undo saves again, if no other tab has" {
  tab = open_tab("/")
  store_book(tab, Book())
  tab.set_storage_full(true)
  for title in ["One", "Two"] { press(tab, :add, title) }
  tab.set_storage_full(false)
  press(tab, :undo, "")
  expect titles(saved_book(tab)) == ["One"] and not tab.is_visible("Download the book now")
}

test "while nothing can be saved, Undo and Redo still go one step at a time" {
  tab = open_tab("/lessons/1")
  tab.click("Delete Tālofa lava, Sina!")
  tab.set_storage_full(true)
  for text in ["Tōfā soifua.", "ʻO ā mai ʻoe?"] {
    wait(1s)
    tab.click("Delete {text}")
  }

  tab.click("Undo")
  expect tab.count(css(".sentence")) == 2 and tab.is_visible("Download the book now")
  tab.click("Redo")
  expect tab.count(css(".sentence")) == 1
}

fn add_word(tab: BrowserTab, spelling: Str, meaning: Str) {
  tab.click("Add a word")
  tab.paste(css("#spelling"), spelling)
  tab.paste("Meaning", meaning)
  tab.click("Add it")
}

fn has_word(file: Str, spelling: Str) -> Bool {
  opened = export.from_file(file) else panic("it isn't a book")
  opened.entries.any((_, each) => each.spelling == spelling)
}

test "Undo in a tab that couldn't save leaves what another tab has saved since" {
  set_time_limit(120s)
  (first, second) = (open_tab("/words"), open_tab("/words"))
  first.set_storage_full(true)
  add_word(first, "maile", "dog")
  first.set_storage_full(false)
  add_word(second, "lima", "hand")
  first.click("Download the book now")
  expect has_word(first.downloads()[0].text(), "maile")

  expect first.is_disabled("Undo") and first.is_disabled("Redo")
  expect not first.is_visible("Undo that")

  // Later work there can be undone, and still isn't saved.
  add_word(first, "moa", "chicken")
  for button in [each("Undo", "Undo that"), "Redo", "Undo"] {
    wait(1s)
    first.click(button)
    second.reload()
    expect has_word(saved_json(second), "lima")
  }

  first.click("Download the book now")
  file = first.downloads()[1].text()
  expect has_word(file, "maile") and not has_word(file, "moa")
}

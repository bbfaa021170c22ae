import test_tabs { BrowserTab, css, open_tab, wait }
import ../page_helpers { saved_json, store_text }

with test_tabs

test "a lesson names the word that it uses too soon, and is ready once that sentence has moved" {
  tab = open_tab("/")
  tab.click("At home")
  expect tab.texts(css(".note span")) == ["ʻai (eat) isn’t taught until lesson 4."]
  expect tab.texts(css(".word.too-soon .letters")) == ["ʻai"]
  expect tab.texts(css(".earliest"))
    == ["Fits from lesson 3", "Fits from lesson 3", "Fits from lesson 4"]

  tab.type("Lesson for ʻO loʻo ʻai le teine.", "4. Food and drink")
  expect tab.texts(css("#standing")) == ["Ready 2 approved sentences."]
  tab.reload()
  expect tab.texts(css("#standing")) == ["Ready 2 approved sentences."]
}

test "a spelling with two meanings is asked about, and the answer decides where it fits" {
  tab = open_tab("/lessons/4")
  card = `[aria-label="ʻUa lava le vai."]`
  expect tab.is_visible("Which meaning does lava have here?")
  expect tab.texts(css("{card} .earliest")) == ["No lesson fits until each word has a meaning"]

  tab.click(css(".note button", text: "lava enough"))
  expect tab.texts(css("{card} .caption")) == ["is now", "enough", "the", "water"]
  expect tab.texts(css("{card} sup")) == [", lesson 4", ", lesson 4", ", lesson 2", ", lesson 4"]
  expect tab.texts(css("{card} .earliest")) == ["Fits from lesson 4"]
  expect tab.count(css(".note")) == 0
}

test "a phrase can be read word by word, and as a phrase again" {
  tab = open_tab("/lessons/1")
  card = `[aria-label="Manuia, faʻafetai lava."]`
  tab.click(css("{card} .word:nth-child(2)"))
  tab.click("Read word by word")
  expect tab.texts(css("{card} .caption")) == ["well", "thank you", "which?"]
  expect tab.texts(css("{card} .badge")) == ["Waiting for a speaker"]

  tab.click(css("{card} .note.unlinked button", text: "Read faʻafetai lava as a phrase"))
  expect tab.texts(css("{card} .caption")) == ["well", "thank you very much"]
}

test "a spare sentence is offered to the earliest lesson that it fits" {
  tab = open_tab("/lessons/3")
  expect tab.count(css("#spare")) == 0
  tab.click("Food and drink")
  expect tab.texts(css("#spare .translation")) == ["The water isn’t good."]
}

test "deleting can be undone and redone, and only the latest toast offers to" {
  tab = open_tab("/lessons/1")
  tab.click("Delete Tōfā soifua.")
  tab.click("Delete ʻO ā mai ʻoe?")
  expect tab.count(css(".toast")) == 1
  tab.click("Undo that")
  expect tab.count(css(".sentence")) == 3
  tab.click("Undo")
  expect tab.count(css(".sentence")) == 4 and tab.is_disabled("Undo")
  tab.click("Redo")
  expect tab.count(css(".sentence")) == 3
}

test "two tabs keep each other's work, and Undo in one can't erase the other's" {
  (one, other) = (open_tab("/lessons/1"), open_tab("/lessons/1"))
  one.click("Delete Tōfā soifua.")
  other.click("Delete ʻO ā mai ʻoe?")
  expect one.count(css(".sentence")) == 2 and other.count(css(".sentence")) == 2
  expect one.is_disabled("Undo") and not one.is_visible("Undo that")
  expect other.is_visible("Undo that")
}

test "a double click deletes one sentence, and not the one that takes its place" {
  tab = open_tab("/lessons/1")
  tab.double_click("Delete Tālofa lava, Sina!")
  expect tab.count(css(".sentence")) == 3
}

test "Undo goes back fifty changes" {
  set_time_limit(120s)
  tab = open_tab("/lessons/1")
  for number in 1..=51 {
    tab.click("Rename")
    tab.type("Title", "Title {number}")
    tab.press("enter")
    wait(1s)
  }

  for _ in 0..50 { tab.click("Undo") }
  expect tab.texts(css("h1")) == ["1 Title 1"] and tab.is_disabled("Undo")
}

fn rename_unheard(tab: BrowserTab) {
  store_text(tab, saved_json(tab).replace("Greetings", "Theirs"), is_heard: false)
}

test "Undo and Redo don't erase work that their tab hadn't heard of" {
  button = each("Undo", "Undo that", "Redo")
  tab = open_tab("/lessons/1")
  tab.click("Delete Tōfā soifua.")
  if button == "Redo" { tab.click("Undo") }
  rename_unheard(tab)
  tab.click(button)
  expect tab.texts(css("h1")) == ["1 Theirs"]
  expect tab.is_disabled("Undo") and tab.is_disabled("Redo")
}

test "undoing a new book brings back the work that its tab hadn't heard of" {
  tab = open_tab("/lessons/1")
  tab.click("Delete Tōfā soifua.")
  tab.click("Course")
  tab.click("Start an empty book")
  rename_unheard(tab)
  tab.click("Replace it")
  tab.click("Undo")
  expect tab.texts(css("ol h2")).first() == "Theirs"
}

// Review's lines, which approve a correction or a move in one press.
import test_tabs { BrowserTab, css, open_tab, wait }
import ../page_helpers { correct_word, open_review, open_word, saved_book, saved_json, store_book }
import ../rules/combining/work
import ../rules/export

with test_tabs

fn move_word(tab: BrowserTab, spelling: Str, lesson: Str) {
  open_word(tab, spelling)
  tab.click("Move")
  tab.type("Teach it in", lesson)
  tab.click("Move it")
}

fn lines(tab: BrowserTab) -> List<Text> { tab.texts(css(".batch :is(summary, button)")) }

fn waiting(tab: BrowserTab) -> Text { tab.texts(css("nav .badge")).join("") }

fn ready_lessons(tab: BrowserTab) -> List<Text> {
  tab.click("Course")
  ready = tab.texts(css(".lesson-heading:has(.badge.success) .lesson-number"))
  open_review(tab)
  ready
}

const sina = "Sīna a woman’s name · corrected from Sina to Sīna"

test "a correction has a line, whose button approves its sentences, and one Undo takes that back" {
  set_time_limit(120s)
  tab = open_tab("/review")
  correct_word(tab, "Sina", "Sīna")
  open_review(tab)
  expect waiting(tab) == "6" and ready_lessons(tab).is_empty()
  expect lines(tab) == [sina, "Approve 3 sentences"]
  tab.reload()
  expect lines(tab) == [sina, "Approve 3 sentences"] and not tab.is_visible(css(".batch ul"))
  tab.click(css(".batch summary"))
  expect tab.is_visible(css(".batch ul"))
    and tab.texts(css(".batch li p")) == [
      "Tālofa lava, Sīna!", "Hello, Sina!",
      "ʻO Sīna loʻu igoa.", "My name is Sina.",
      "ʻO Sīna lou tina.", "Sina is your mother.",
    ]

  before = saved_json(tab)
  tab.type("Your name", "Mele")
  tab.click("Approve 3 sentences")
  expect tab.count(css("#batches")) == 0 and tab.is_focused(css("#waiting"))
  expect waiting(tab) == "3" and ready_lessons(tab) == ["1"]
  open_word(tab, "Sīna")
  expect tab.texts(css(".sentence .badge")) == List.filled(3, "Approved by Mele")

  tab.click("Undo")
  expect tab.texts(css("h1")) == ["Sīna"] and saved_json(tab) == before
  open_review(tab)
  expect waiting(tab) == "6" and lines(tab) == [sina, "Approve 3 sentences"]
}

test "the largest line comes first, and a press, even a double one, leaves the others alone" {
  set_time_limit(120s)
  tab = open_tab("/review")
  move_word(tab, "lelei", "3. At home")
  move_word(tab, "i", "2. Family")
  correct_word(tab, "Sina", "Sīna")
  open_review(tab)
  (i, lelei) = ("i in · moved to lesson 2. Family", "lelei good · moved to lesson 3. At home")
  expect waiting(tab) == "10"
    and lines(tab)
      == [sina, "Approve 3 sentences", i, "Approve 2 sentences", lelei, "Approve 2 sentences"]

  tab.type("Your name", "Mele")
  button = css("[aria-label='i (in)'] button")
  if each(false, true) { tab.double_click(button) } else { tab.click(button) }
  expect waiting(tab) == "8"
  expect lines(tab) == [sina, "Approve 3 sentences", lelei, "Approve 2 sentences"]
}

test "the button asks for a name, and approving singly lowers its count until the line goes" {
  set_time_limit(120s)
  tab = open_tab("/review")
  correct_word(tab, "Sina", "Sīna")
  open_review(tab)
  tab.click("Approve 3 sentences")
  expect waiting(tab) == "6" and tab.is_focused("Your name")
  expect tab.is_visible("Type your name first, so that the others know who to ask.")

  tab.type("Your name", "Mele")
  tab.click("Approve Tālofa lava, Sīna!")
  expect lines(tab) == [sina, "Approve 2 sentences"]
  wait(1s)
  tab.click("Approve ʻO Sīna loʻu igoa.")
  expect lines(tab).is_empty() and tab.is_visible("Approve ʻO Sīna lou tina.")
}

test "there's no line for the sample, or for a move that sends back one sentence" {
  set_time_limit(120s)
  tab = open_tab("/review")
  expect tab.count(css("#batches")) == 0
  move_word(tab, "fale", "2. Family")
  open_review(tab)
  expect waiting(tab) == "4" and tab.count(css("#batches")) == 0
}

test "a move's button makes its lesson ready again" {
  set_time_limit(120s)
  tab = open_tab("/sentences?find=teine")
  tab.type("Lesson for ʻO loʻo ʻai le teine.", "4. Food and drink")
  expect ready_lessons(tab) == ["1", "3"]
  move_word(tab, "i", "2. Family")
  expect ready_lessons(tab) == ["1"]
  tab.type("Your name", "Mele")
  tab.click("Approve 2 sentences")
  expect ready_lessons(tab) == ["1", "3"]
}

test "a word that's corrected and moved has one line, which names both" {
  set_time_limit(120s)
  tab = open_tab("/review")
  correct_word(tab, "Sina", "Sīna")
  move_word(tab, "Sīna", "Not in a lesson")
  open_review(tab)
  expect lines(tab) == ["{sina}, and no longer in a lesson", "Approve 3 sentences"]
}

test "a press approves nothing if another tab has just asked for a change to one of its sentences" {
  set_time_limit(120s)
  tab = open_tab("/review")
  correct_word(tab, "Sina", "Sīna")
  open_review(tab)
  tab.type("Your name", "Mele")
  var book = saved_book(tab)
  work.ask(edit book, "ʻO Sīna lou tina.", "It’s tinā.", "Sione")
  store_book(tab, book, is_heard: false)
  tab.click("Approve 3 sentences")
  expect tab.is_visible("That has just been changed in another tab. Please look at it again.")
  expect saved_json(tab) == export.to_file(book)
  expect lines(tab) == [sina, "Approve 2 sentences"]
}

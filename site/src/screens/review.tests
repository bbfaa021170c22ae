import test_tabs { BrowserTab, css, open_tab, wait }
import ../page_helpers { correct_word, open_review, open_word, saved_book, saved_json, store_book }
import ../rules/combining/work
import ../rules/export

with test_tabs

test "a speaker gives their name, and approves a sentence in it" {
  tab = open_tab("/review")
  expect tab.texts(css("nav .badge")) == ["3"]
  expect tab.texts(css("#waiting .translation"))
    == ["The chief is eating.", "There is enough water.", "The cat is sleeping."]
  tab.click("Approve ʻO loʻo taumafa le aliʻi.")
  expect tab.is_focused("Your name") and tab.texts(css("nav .badge")) == ["3"]

  tab.type("Your name", "Mele")
  tab.click("Approve ʻO loʻo taumafa le aliʻi.")
  expect tab.texts(css("nav .badge")) == ["2"]
  tab.visit("/sentences?find=taumafa")
  expect tab.texts(css(".sentence .badge")) == ["Approved by Mele"]
}

test "a sentence can't be approved until its words have meanings, and then its lesson is ready" {
  tab = open_tab("/review")
  tab.type("Your name", "Mele")
  expect tab.is_disabled("Approve ʻUa lava le vai.")
  tab.click("lava enough")
  tab.click("Approve ʻUa lava le vai.")
  tab.click("Approve ʻO loʻo taumafa le aliʻi.")
  tab.visit("/lessons/4")
  expect tab.texts(css("#standing")) == ["Ready 3 approved sentences."]
}

test "a comment sends a sentence to the volunteers" {
  tab = open_tab("/review")
  tab.type("Your name", "Mele")
  tab.click("Ask for a change to ʻO loʻo taumafa le aliʻi.")
  tab.click("Send it back")
  expect tab.texts(css("dialog [role=alert]")) == ["Say what should change."]
  tab.type("What should change?", "Say what he eats.")
  tab.click("Send it back")
  expect tab.texts(css("h2")) == ["Waiting for a speaker (2)", "Waiting for a change (2)"]
  expect tab.texts(css("#returned .comment")).last() == "Mele: Say what he eats."
}

test "a correction brings its sentences to the speaker with the reason, and a double click approves one" {
  tab = open_tab("/review")
  tab.type("Your name", "Mele")
  tab.click(css(".word", showing: "tina"))
  tab.click("Open this word")
  tab.click("Correct spelling")
  tab.type(css("#spelling"), "tinā")
  tab.click("Correct it")
  tab.visit("/review")
  expect tab.texts(css(`[aria-label="ʻO Sina lou tinā."] .reasons li`))
    == ["tina was corrected to tinā."]
  expect tab.texts(css("h2")) == ["Waiting for a speaker (5)"]

  tab.double_click("Approve ʻO Sina lou tinā.")
  expect tab.texts(css("h2")) == ["Waiting for a speaker (4)"]
}

// These cards are all the same height, so the next one's button comes under the pointer. The window
// is tall enough that the toast doesn't cover it.
test "a move brings its sentences to the speaker, and a double click approves only the first" {
  tab = open_tab("/")
  tab.resize(1280, 1200)
  tab.click("Sina a woman’s name")
  tab.click("Move")
  tab.type("Teach it in", "2. Family")
  tab.click("Move it")
  tab.visit("/review")
  tab.type("Your name", "Mele")
  expect tab.texts(css(".reasons li")).first() == "Sina moved to the lesson Family."
  expect tab.texts(css("nav .badge")) == ["6"]
  tab.double_click("Approve ʻO Sina loʻu igoa.")
  expect tab.texts(css("nav .badge")) == ["5"]
}

test "a request stays in sight when a word is moved, and goes into the history when it's met" {
  tab = open_tab("/")
  tab.click("lenei this")
  tab.click("Move")
  tab.type("Teach it in", "1. Greetings")
  expect tab.texts(css(".effects li p")) == ["ʻO loʻu tamā lenei.", "ʻO loʻu tina lenei."]
  tab.click("Move it")

  comment = "Mother is tinā, with a long ā. Tina is a wedge."
  for address in ["/lessons/2", "/sentences?find=lenei", tab.address(), "/review"] {
    tab.visit(address)
    expect tab.texts(css(`[aria-label="ʻO loʻu tina lenei."] :is(.comment, .badge)`))
      == ["Sample speaker: {comment}", "Change asked for"]
  }

  expect tab.texts(css("h2")) == ["Waiting for a speaker (4)", "Waiting for a change (1)"]
  expect tab.texts(css("nav .badge")) == ["4"]
  expect tab.texts(css("#returned .reasons li"))
    == ["New sentence.", "lenei moved to the lesson Greetings."]

  tab.click(css("#returned .word", showing: "tina"))
  tab.click("Open this word")
  tab.click("Correct spelling")
  tab.type(css("#spelling"), "tinā")
  tab.click("Correct it")
  tab.visit("/review")
  expect tab.texts(css("h2")) == ["Waiting for a speaker (6)"] and tab.count(css(".comment")) == 0
  expect tab.texts(css(`[aria-label="ʻO loʻu tinā lenei."] .reasons li`)) == [
    "New sentence.",
    "Sample speaker said: {comment}",
    "lenei moved to the lesson Greetings.",
    "tina was corrected to tinā.",
  ]
}

test "the speaker is shown what an edited sentence was, quotation marks and all" {
  tab = open_tab("/review")
  for (was, now) in [("ʻUa lava le vai.", "Sina: “Tālofa.”"), ("Sina: “Tālofa.”", "Tālofa.")] {
    tab.click("Edit {was}")
    tab.type(css("#sentence"), now)
    tab.click("Save")
  }

  expect tab.texts(css(`[aria-label="Tālofa."] .reasons li`)).last()
    == "Edited. It was Sina: “Tālofa.” (There is enough water.)"
}

// The rest is about approving in one press. Cases 1 to 5 of its ticket have their numbers.

fn move_word(tab: BrowserTab, spelling: Str, lesson: Str) {
  open_word(tab, spelling)
  tab.click("Move")
  tab.type("Teach it in", lesson)
  tab.click("Move it")
}

fn lines(tab: BrowserTab) -> List<Text> { tab.texts(css(".batch :is(summary, button)")) }

fn waiting(tab: BrowserTab) -> Text { tab.texts(css("nav .badge")).join("") }

fn ready_lessons(tab: BrowserTab) -> List<Text> {
  tab.click("Course")
  ready = tab.texts(css(".lesson-heading:has(.badge.success) .lesson-number"))
  open_review(tab)
  ready
}

const sina = "Sīna a woman’s name · corrected from Sina to Sīna"

test "1: a correction has a line, whose button approves its sentences, and one Undo takes that back" {
  set_time_limit(120s)
  tab = open_tab("/review")
  correct_word(tab, "Sina", "Sīna")
  open_review(tab)
  expect waiting(tab) == "6" and ready_lessons(tab).is_empty()
  expect lines(tab) == [sina, "Approve 3 sentences"]
  tab.reload()
  expect lines(tab) == [sina, "Approve 3 sentences"] and not tab.is_visible(css(".batch ul"))
  tab.click(css(".batch summary"))
  expect tab.is_visible(css(".batch ul"))
    and tab.texts(css(".batch li p")) == [
      "Tālofa lava, Sīna!", "Hello, Sina!",
      "ʻO Sīna loʻu igoa.", "My name is Sina.",
      "ʻO Sīna lou tina.", "Sina is your mother.",
    ]

  before = saved_json(tab)
  tab.type("Your name", "Mele")
  tab.click("Approve 3 sentences")
  expect tab.count(css("#batches")) == 0 and tab.is_focused(css("#waiting"))
  expect waiting(tab) == "3" and ready_lessons(tab) == ["1"]
  open_word(tab, "Sīna")
  expect tab.texts(css(".sentence .badge")) == List.filled(3, "Approved by Mele")

  tab.click("Undo")
  expect tab.texts(css("h1")) == ["Sīna"] and saved_json(tab) == before
  open_review(tab)
  expect waiting(tab) == "6" and lines(tab) == [sina, "Approve 3 sentences"]
}

test "2: the largest line comes first, and a press, even a double one, leaves the others alone" {
  set_time_limit(120s)
  tab = open_tab("/review")
  move_word(tab, "lelei", "3. At home")
  move_word(tab, "i", "2. Family")
  correct_word(tab, "Sina", "Sīna")
  open_review(tab)
  (i, lelei) = ("i in · moved to lesson 2. Family", "lelei good · moved to lesson 3. At home")
  expect waiting(tab) == "10"
    and lines(tab)
      == [sina, "Approve 3 sentences", i, "Approve 2 sentences", lelei, "Approve 2 sentences"]

  tab.type("Your name", "Mele")
  button = css("[aria-label='i (in)'] button")
  if each(false, true) { tab.double_click(button) } else { tab.click(button) }
  expect waiting(tab) == "8"
  expect lines(tab) == [sina, "Approve 3 sentences", lelei, "Approve 2 sentences"]
}

test "3: the button asks for a name, and approving singly lowers its count until the line goes" {
  set_time_limit(120s)
  tab = open_tab("/review")
  correct_word(tab, "Sina", "Sīna")
  open_review(tab)
  tab.click("Approve 3 sentences")
  expect waiting(tab) == "6" and tab.is_focused("Your name")
  expect tab.is_visible("Type your name first, so that the others know who to ask.")

  tab.type("Your name", "Mele")
  tab.click("Approve Tālofa lava, Sīna!")
  expect lines(tab) == [sina, "Approve 2 sentences"]
  wait(1s)
  tab.click("Approve ʻO Sīna loʻu igoa.")
  expect lines(tab).is_empty() and tab.is_visible("Approve ʻO Sīna lou tina.")
}

test "4: there's no line for the sample, or for a move that sends back one sentence" {
  set_time_limit(120s)
  tab = open_tab("/review")
  expect tab.count(css("#batches")) == 0
  move_word(tab, "fale", "2. Family")
  open_review(tab)
  expect waiting(tab) == "4" and tab.count(css("#batches")) == 0
}

test "5: a move's button makes its lesson ready again" {
  set_time_limit(120s)
  tab = open_tab("/sentences?find=teine")
  tab.type("Lesson for ʻO loʻo ʻai le teine.", "4. Food and drink")
  expect ready_lessons(tab) == ["1", "3"]
  move_word(tab, "i", "2. Family")
  expect ready_lessons(tab) == ["1"]
  tab.type("Your name", "Mele")
  tab.click("Approve 2 sentences")
  expect ready_lessons(tab) == ["1", "3"]
}

test "a word that's corrected and moved has one line, which names both" {
  set_time_limit(120s)
  tab = open_tab("/review")
  correct_word(tab, "Sina", "Sīna")
  move_word(tab, "Sīna", "Not in a lesson")
  open_review(tab)
  expect lines(tab) == ["{sina}, and no longer in a lesson", "Approve 3 sentences"]
}

test "a press approves nothing if another tab has just asked for a change to one of its sentences" {
  set_time_limit(120s)
  tab = open_tab("/review")
  correct_word(tab, "Sina", "Sīna")
  open_review(tab)
  tab.type("Your name", "Mele")
  var book = saved_book(tab)
  work.ask(edit book, "ʻO Sīna lou tina.", "It’s tinā.", "Sione")
  store_book(tab, book, is_heard: false)
  tab.click("Approve 3 sentences")
  expect tab.is_visible("That has just been changed in another tab. Please look at it again.")
  expect saved_json(tab) == export.to_file(book)
  expect lines(tab) == [sina, "Approve 2 sentences"]
}

// Reviewing one sentence at a time. The tests of approving in one press are in review_lines.tests.
import test_tabs { css, open_tab }
import ../page_helpers { open_review, open_word, press_in_turn }

with test_tabs

test "a speaker gives their name, and approves a sentence in it" {
  tab = open_tab("/review")
  expect tab.texts(css("nav .badge")) == ["3"]
  expect tab.texts(css("#waiting .translation"))
    == ["The chief is eating.", "There is enough water.", "The cat is sleeping."]
  tab.click("Approve ʻO loʻo taumafa le aliʻi.")
  expect tab.is_focused("Your name") and tab.texts(css("nav .badge")) == ["3"]

  tab.type("Your name", "Mele")
  tab.click("Approve ʻO loʻo taumafa le aliʻi.")
  expect tab.texts(css("nav .badge")) == ["2"]
  tab.visit("/sentences?find=taumafa")
  expect tab.texts(css(".sentence .badge")) == ["Approved by Mele"]
}

test "a sentence can't be approved until its words have meanings, and then its lesson is ready" {
  tab = open_tab("/review")
  tab.type("Your name", "Mele")
  expect tab.is_disabled("Approve ʻUa lava le vai.")
  tab.click("lava enough")
  tab.click("Approve ʻUa lava le vai.")
  tab.click("Approve ʻO loʻo taumafa le aliʻi.")
  tab.visit("/lessons/4")
  expect tab.texts(css("#standing")) == ["Ready 3 approved sentences."]
}

test "a comment sends a sentence to the volunteers" {
  tab = open_tab("/review")
  tab.type("Your name", "Mele")
  tab.click("Ask for a change to ʻO loʻo taumafa le aliʻi.")
  tab.click("Send it back")
  expect tab.texts(css("dialog [role=alert]")) == ["Say what should change."]
  tab.type("What should change?", "Say what he eats.")
  tab.click("Send it back")
  expect tab.texts(css("h2")) == ["Waiting for a speaker (2)", "Waiting for a change (2)"]
  expect tab.texts(css("#returned .comment")).last() == "Mele: Say what he eats."
}

test "a correction brings its sentences to the speaker with the reason, and a double click approves one" {
  tab = open_tab("/review")
  tab.type("Your name", "Mele")
  tab.click(css(".word", showing: "tina"))
  tab.click("Open this word")
  tab.click("Correct spelling")
  tab.type(css("#spelling"), "tinā")
  tab.click("Correct it")
  tab.visit("/review")
  expect tab.texts(css(`[aria-label="ʻO Sina lou tinā."] .reasons li`))
    == ["tina was corrected to tinā."]
  expect tab.texts(css("h2")) == ["Waiting for a speaker (5)"]

  tab.double_click("Approve ʻO Sina lou tinā.")
  expect tab.texts(css("h2")) == ["Waiting for a speaker (4)"]
}

// These cards are all the same height, so the next one's button comes under the pointer. The window
// is tall enough that the toast doesn't cover it.
test "a move brings its sentences to the speaker, and a double click approves only the first" {
  tab = open_tab("/")
  tab.resize(1280, 1200)
  tab.click("Sina a woman’s name")
  tab.click("Move")
  tab.type("Teach it in", "2. Family")
  tab.click("Move it")
  tab.visit("/review")
  tab.type("Your name", "Mele")
  expect tab.texts(css(".reasons li")).first() == "Sina moved to the lesson Family."
  expect tab.texts(css("nav .badge")) == ["6"]
  tab.double_click("Approve ʻO Sina loʻu igoa.")
  expect tab.texts(css("nav .badge")) == ["5"]
}

test "a request stays in sight when a word is moved, and goes into the history when it's met" {
  tab = open_tab("/")
  tab.click("lenei this")
  tab.click("Move")
  tab.type("Teach it in", "1. Greetings")
  expect tab.texts(css(".effects li p")) == ["ʻO loʻu tamā lenei.", "ʻO loʻu tina lenei."]
  tab.click("Move it")

  comment = "Mother is tinā, with a long ā. Tina is a wedge."
  for address in ["/lessons/2", "/sentences?find=lenei", tab.address(), "/review"] {
    tab.visit(address)
    expect tab.texts(css(`[aria-label="ʻO loʻu tina lenei."] :is(.comment, .badge)`))
      == ["Sample speaker: {comment}", "Change asked for"]
  }

  expect tab.texts(css("h2")) == ["Waiting for a speaker (4)", "Waiting for a change (1)"]
  expect tab.texts(css("nav .badge")) == ["4"]
  expect tab.texts(css("#returned .reasons li"))
    == ["New sentence.", "lenei moved to the lesson Greetings."]

  tab.click(css("#returned .word", showing: "tina"))
  tab.click("Open this word")
  tab.click("Correct spelling")
  tab.type(css("#spelling"), "tinā")
  tab.click("Correct it")
  tab.visit("/review")
  expect tab.texts(css("h2")) == ["Waiting for a speaker (6)"] and tab.count(css(".comment")) == 0
  expect tab.texts(css(`[aria-label="ʻO loʻu tinā lenei."] .reasons li`)) == [
    "New sentence.",
    "Sample speaker said: {comment}",
    "lenei moved to the lesson Greetings.",
    "tina was corrected to tinā.",
  ]
}

test "the speaker is shown what an edited sentence was, quotation marks and all" {
  tab = open_tab("/review")
  for (was, now) in [("ʻUa lava le vai.", "Sina: “Tālofa.”"), ("Sina: “Tālofa.”", "Tālofa.")] {
    tab.click("Edit {was}")
    tab.type(css("#sentence"), now)
    tab.click("Save")
  }

  expect tab.texts(css(`[aria-label="Tālofa."] .reasons li`)).last()
    == "Edited. It was Sina: “Tālofa.” (There is enough water.)"
}

// This is README.md's example.
test "a correction answers a speaker's request, and her approvals make its lesson ready" {
  set_time_limit(120s)
  tab = open_tab("/")
  open_word(tab, "tina")
  tab.click("Correct spelling")
  tab.type(css("#spelling"), "tin")
  tab.click("Long a")
  expect tab.texts(css(".effects h3")) == ["This affects 2 sentences"]
  expect tab.texts(css(".effects li :is(p, .badge)")) == [
    "ʻO Sina lou tinā.",
    "Goes back for approval",
    "ʻO loʻu tinā lenei.",
    "Still needs approval",
  ]
  tab.click("Correct it")

  open_review(tab)
  expect tab.texts(css("h2")) == ["Waiting for a speaker (5)"]
  tab.type("Your name", "Mele")
  press_in_turn(tab, ["Approve ʻO Sina lou tinā.", "Approve ʻO loʻu tinā lenei."])
  tab.click("Course")
  expect tab.texts(css("#summary")) == ["2 of 4 lessons ready · 39 words · 17 sentences"]
  expect tab.texts(css(".lesson-heading:has(.badge.success) h2")) == ["Greetings", "Family"]
}

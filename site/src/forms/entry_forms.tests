import test_tabs { css, open_tab }
import ../page_helpers { store_text }

with test_tabs

test "dragging a word previews the move, and canceling leaves everything as it was" {
  tab = open_tab("/")
  tab.drag(css(".chips b", text: "Sina"), css(".chips b", text: "fale"))
  expect tab.value("Teach it in") == "3"
  expect tab.texts(css(".effects .alert")) == ["“Greetings” will no longer be ready."]
  expect tab.texts(css(".effects li p"))
    == ["Tālofa lava, Sina!", "ʻO Sina loʻu igoa.", "ʻO Sina lou tina."]
  expect tab.texts(css(".outcomes small"))
    == ["Earliest lesson: 1 → 3", "Earliest lesson: 2 → 3", "Earliest lesson: 2 → 3"]
  expect tab.texts(css(".outcomes .danger"))
    == ["Holds up lesson 1", "Holds up lesson 2", "Holds up lesson 2"]

  tab.click("Cancel")
  expect tab.texts(css(".lesson:first-child .chips b")).has("Sina") and tab.is_disabled("Undo")
}

test "teaching a word sooner mends the lesson, and sends the sentence back" {
  tab = open_tab("/lessons/3")
  tab.click("Teach it in lesson 3…")
  expect tab.texts(css(".outcomes .badge")) == ["Goes back for approval", "Now fits lesson 3"]
  tab.click("Move it")
  expect tab.texts(css("#standing")) == ["Not ready 1 sentence needs approval."]

  tab.click("Undo that")
  expect tab.texts(css("#standing")) == ["Not ready 1 sentence uses an untaught word."]
}

test "a move to the lesson that a word is in costs no approval" {
  tab = open_tab("/lessons/3")
  tab.click("Teach it in lesson 3…")
  tab.type("Teach it in", "4. Food and drink")
  expect tab.count(css(".effects")) == 0
  tab.click("Move it")
  expect tab.texts(css("#standing")) == ["Not ready 1 sentence uses an untaught word."]
  expect tab.is_disabled("Undo")
}

test "an open preview follows what another tab does" {
  (one, other) = (open_tab("/lessons/3"), open_tab("/lessons/3"))
  one.click("Teach it in lesson 3…")
  other.click("Delete ʻO loʻo ʻai le teine.")
  expect one.texts(css(".effects")) == ["No sentence uses this word."]
}

test "Back closes a form" {
  tab = open_tab("/")
  tab.click("At home")
  tab.click("Teach it in lesson 3…")
  expect tab.count(css("dialog")) == 1
  tab.back()
  expect tab.count(css("dialog")) == 0
}

test "a glottal stop alone is refused as a spelling, in a new word and in a correction" {
  (address, opener) = each(("/words", "Add a word"), ("/words/6", "Correct spelling"))
  tab = open_tab(address)
  tab.click(opener)
  tab.type(css("#spelling"), "ʻ")
  if opener == "Add a word" { tab.type("Meaning", "a stop") }
  tab.press("enter")
  expect tab.texts(css("dialog [role=alert]")) == ["Type the Samoan word or phrase."]
}

const with_lone_stop =
  `{"lessons":[],"entries":[[1,{"id":1,"spelling":"ʻ","meaning":"a stop"}]],"sentences":[],`
    + `"pairs":[],"next_id":2}`

test "a book that has such a spelling still opens, and it can be corrected" {
  tab = open_tab("/words/1")
  store_text(tab, with_lone_stop)
  expect tab.texts(css("h1")) == ["ʻ"]
  tab.click("Correct spelling")
  tab.type(css("#spelling"), "ʻo")
  tab.press("enter")
  expect tab.texts(css("h1")) == ["ʻo"]
}

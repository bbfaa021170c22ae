import test_tabs { css, open_tab }
import ../page_helpers { store_book }
import ../rules/helpers { approve_all, teach, write }

with test_tabs

test "a search finds the words that differ by a mark, with the exact one first" {
  tab = open_tab("/words")
  tab.type("Search words", "tamā")
  expect tab.texts(css("tbody b")) == ["tamā", "tama"]
  tab.type("Search words", "'ai")
  expect tab.texts(css("tbody b"))
    == ["ʻai", "ai", "faʻafetai", "faʻafetai lava", "meaʻai", "ʻo ā mai ʻoe", "vai"]
  tab.type("Search words", "zzz")
  expect tab.is_visible("No word matches that.")
}

test "a search takes punctuation for spaces, and still puts the exact word first" {
  tab = open_tab("/words")
  tab.type("Search words", "ʻO ā mai ʻoe?")
  expect tab.texts(css("tbody b")) == ["ʻo ā mai ʻoe"]
  tab.type("Search words", "tama?")
  expect tab.texts(css("tbody b")) == ["tama", "tamā"]
  tab.type("Search words", "tamā?")
  expect tab.texts(css("tbody b")) == ["tamā", "tama"]
}

test "each row has the word's counterparts, its lesson and how many sentences use it" {
  tab = open_tab("/words?find=house")
  expect tab.texts(css("tbody td")) == [
    "fale", "house", "Everyday", "maota", "3. At home", "1",
    "maota", "house", "Respectful", "fale", "3. At home", "1",
  ]

  // Two sentences use "le" twice.
  tab.type("Search words", "le")
  expect tab.texts(css("tbody tr:first-child td"))
    == ["le", "the", "Everyday", "", "2. Family", "8"]
}

test "a half-filled form says what's missing, and keeps what was typed" {
  tab = open_tab("/words?find=la")
  tab.click("Add a word")
  tab.type(css("#spelling"), "la'au")
  tab.click("Add it")
  expect tab.texts(css("dialog [role=alert]")) == ["Say what it means in English."]

  tab.type("Meaning", "tree")
  tab.press("enter")
  expect tab.count(css("dialog")) == 0 and tab.texts(css("tbody b")).has("laʻau")
}

test "the extra keys type at the caret" {
  tab = open_tab("/words")
  tab.click("Add a word")
  tab.type(css("#spelling"), "lau")
  tab.press("left")
  tab.press("left")
  tab.click("Long a")
  tab.click("Glottal stop")
  expect tab.value(css("#spelling")) == "lāʻau" and tab.is_focused(css("#spelling"))
}

test "a look-alike is pointed out, and added as a word of its own" {
  tab = open_tab("/words?find=tina")
  tab.click("Add a word")
  tab.type(css("#spelling"), "tinā")
  expect tab.texts(css(".similar"))
    == ["Looks like tina (mother). The marks make it a different word."]
  tab.type("Meaning", "mother")
  tab.click("Add it")
  expect tab.texts(css("tbody b")) == ["tina", "tinā"]
}

test "a second meaning previews the sentences that will ask, unless it's answered for them" {
  tab = open_tab("/words")
  tab.click("Add a word")
  tab.type(css("#spelling"), "tama")
  tab.type("Meaning", "child")
  expect tab.texts(css(".effects li p")) == ["ʻO loʻo moe le tama i le fale."]
  expect tab.texts(css(".effects mark")) == ["tama"]
  tab.click("In the sentences so far, it always means “boy”")
  expect tab.count(css(".effects li")) == 0

  // The answer was about "tama", so it doesn't carry over to another spelling.
  tab.type(css("#spelling"), "teine")
  expect tab.texts(css(".effects li p")) == ["ʻO loʻo ʻai le teine."]
}

test "a phrase's second meaning asks only where it's read as that phrase" {
  var book = Book()
  (first, second) = (book.add_lesson("One"), book.add_lesson("Two"))
  for (typed, meaning) in [
    ("ʻo le ā", "will"), ("ʻo", "marker"), ("le", "the"), ("lenei", "this"), ("alu", "go"),
  ] {
    _ = teach(edit book, typed, meaning, first)
  }

  _ = teach(edit book, "ā", "what", second)
  _ = write(edit book, "ʻO le ā alu.", first)
  book.split_phrase(write(edit book, "ʻO le ā lenei?", second), 0)
  approve_all(edit book)

  tab = open_tab("/words")
  store_book(tab, book)
  tab.click("Add a word")
  tab.type(css("#spelling"), "ʻo le ā")
  tab.type("Meaning", "shall")
  expect tab.texts(css(".effects li p")) == ["ʻO le ā alu."]
  tab.click("Add it")

  tab.visit("/lessons/1")
  expect tab.texts(css(".caption")) == ["which?", "go"]
  tab.visit("/lessons/2")
  expect tab.texts(css(".caption")) == ["marker", "the", "what", "this"]
  expect tab.texts(css("#standing")) == ["Ready 1 approved sentence."]
}

test "a new search begins at the first page" {
  tab = open_tab("/words")
  tab.click("Next page")
  expect tab.count(css("tbody tr")) == 14
  tab.type("Search words", "e")
  expect tab.texts(css("tbody b")).first() == "e"
}

test "the meanings that a spelling already has are pointed out" {
  tab = open_tab("/words")
  tab.click("Add a word")
  tab.type(css("#spelling"), "lava")
  expect tab.texts(css(".similar"))
    == ["Already listed: lava (very) and lava (enough). This will be a separate meaning."]
}

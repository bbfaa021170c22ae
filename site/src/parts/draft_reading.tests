import test_tabs { BrowserTab, css, open_tab }
import ../page_helpers { store_book }
import ../rules/book { Book }
import ../rules/helpers { teach, write }

with test_tabs

test "a sentence that's being tried follows the word list, and keeps the meaning that was chosen" {
  (spelling, captions) = each(
    ("aisa", "enough | water | new"),
    ("vai aisa", "enough | new"),
    ("vai", "enough | which? | not listed"),
  )
  tab = open_tab("/")
  tab.type(css("#trial"), "Lava vai aisa.")
  tab.click(css(".note button", showing: "enough"))
  tab.click("Add it to the word list…")
  tab.type(css("#spelling"), spelling)
  tab.type("Meaning", "new")
  tab.click("Add it")
  expect tab.texts(css(".caption")).join(" | ") == captions
}

// Between them, these are first, second and third meanings, of words and of phrases.
const spellings = ["a", "e", "i", "a e", "e i", "o u"]

test "whatever is added to the word list, a draft is read just as its saved twin is" {
  set_time_limit(120s)
  var book = Book()
  (_, chosen) = (teach(edit book, "a", "one"), teach(edit book, "a", "another"))
  _ = (teach(edit book, "e", "word"), teach(edit book, "o u", "phrase"))
  book.choose_meaning(write(edit book, "A e i, o u."), 0, chosen)

  tab = open_tab("/sentences")
  store_book(tab, book)
  tab.click("Add a sentence")
  tab.paste(css("#sentence"), "A e i, o u.")
  tab.click(css("dialog .note button", showing: "another"))

  start = each(0..spellings.size)
  for step in 0..2 * spellings.size {
    _ = teach(edit book, spellings[(start + step) % spellings.size], "new {step}")
    store_book(tab, book)
    expect tab.texts(css("dialog .word")) == tab.texts(css(".sentence .word"))
  }
}

test "a phrase's second meaning doesn't join its words in a sentence that's being edited" {
  var book = Book()
  _ = (teach(edit book, "a", "one"), teach(edit book, "e", "two"), teach(edit book, "a e", "both"))
  _ = (teach(edit book, "i", "this"), teach(edit book, "i", "that"))
  book.split_phrase(write(edit book, "A e, a e i."), 0)

  tab = open_tab("/sentences")
  store_book(tab, book)
  tab.click("Edit A e, a e i.")
  tab.type(css("#sentence"), "A e, a e i!")
  is_answered = each(false, true)
  if is_answered { tab.click(css("dialog .note button", showing: "that")) }
  _ = teach(edit book, "a e", "either")
  store_book(tab, book)
  expect tab.texts(css("dialog .caption"))
    == ["one", "two", "which?", if is_answered { "that" } else { "which?" }]
}

fn captions(tab: BrowserTab) -> List<Text> { tab.texts(css(".reading .caption")) }

fn choose(tab: BrowserTab, meaning: Str) {
  tab.click(css(".reading button.small", showing: meaning))
}

test "a sentence that's tried after another asks for its own meanings" {
  tab = open_tab("/")
  tab.type(css("#trial"), "Tōfā, Sina!")
  choose(tab, "goodbye")
  tab.press_in(css("#trial"), "ctrl+a")
  if each(true, false) { tab.press("backspace") }
  for letter in "Tōfā le tama.".chars {
    tab.press(if letter == ' ' { "space" } else { "{letter}" })
  }

  expect captions(tab) == ["which?", "the", "boy"]
  expect tab.texts(css(".track b")) == ["No lesson fits until each word has a meaning"]

  choose(tab, "sleep")
  expect tab.texts(css(".track b")) == ["Fits from lesson 3"]
}

test "a sentence that's typed into the emptied form asks for its own meanings" {
  tab = open_tab("/sentences")
  tab.click("Add a sentence")
  tab.type(css("#sentence"), "E lelei lava.")
  choose(tab, "very")
  tab.type(css("#sentence"), "")
  tab.type(css("#sentence"), "ʻUa lava.")
  expect captions(tab) == ["is now", "which?"]
}

test "typing on keeps the meaning that was chosen" {
  tab = open_tab("/")
  tab.type(css("#trial"), "Tōfā, Sina")
  choose(tab, "goodbye")
  tab.press_in(css("#trial"), "!")
  expect tab.value(css("#trial")) == "Tōfā, Sina!"
    and captions(tab) == ["goodbye", "a woman’s name"]
  expect tab.texts(css(".track b")) == ["Fits from lesson 1"]
}

type Clearing = select_all | cut_all | erase | erase_the_words
type Entering = key | extra_key | paste

// The two sentences begin and end alike, which is where an edit would keep a meaning.
test "however one sentence makes way for another, the new one reads as in a field that's just opened" {
  set_time_limit(180s)
  (field, is_form) = each((css("#trial"), false), (css("#sentence"), true))
  tab = open_tab(if is_form { "/sentences" } else { "/" })
  if is_form { tab.click("Add a sentence") }
  for clearing in Clearing.all {
    for entering in Entering.all {
      tab.type(field, "“Lava")
      choose(tab, "very")
      expect captions(tab) == ["very"]

      tab.focus(field)
      match clearing {
        :select_all => tab.press("ctrl+a")
        :cut_all => for pressed in ["ctrl+a", "delete"] { tab.press(pressed) }
        :erase => for _ in 0..5 { tab.press("backspace") }
        :erase_the_words => for _ in 0..4 { tab.press("backspace") }
      }

      match entering {
        :key => tab.press("e")
        :extra_key => tab.click("Long e")
        :paste => tab.paste(field, "Lava le")
      }

      tab.paste(field, " lava")
      expect not captions(tab).has("very") and captions(tab).last() == "which?"
    }
  }
}

test "selecting a sentence without typing over it keeps its meanings" {
  tab = open_tab("/sentences?find=enough")
  tab.click("Add a sentence")
  tab.type("English", "Very.")
  tab.type(css("#sentence"), "Lava")
  choose(tab, "very")
  tab.press_in(css("#sentence"), "ctrl+a")
  tab.press("enter")
  tab.visit("/sentences?find=very.")
  expect tab.texts(css("[aria-label='Lava'] .caption")) == ["very"]
}

test "a sentence fits no lesson while one of its words is taught in none" {
  tab = open_tab("/")
  tab.type(css("#trial"), "E lelei le i'a.")
  expect tab.texts(css(".track b")) == ["No lesson fits until each word is taught"]
  tab.click(css(".word:last-child"))
  expect tab.texts(css(".note > span")) == ["iʻa (fish) isn’t taught in any lesson."]
}

test "a spelling that's used twice is asked about twice, by its place" {
  tab = open_tab("/")
  tab.type(css("#trial"), "Lava, lava.")
  expect tab.texts(css(".note > span")) == [
    "Which meaning does Lava (word 1) have here?",
    "Which meaning does lava (word 2) have here?",
  ]
}

import test_tabs { css, open_tab }
import ../page_helpers { press_in_turn, store_book }
import ../rules/book { Book, NewEntry }
import ../rules/helpers { approve_all, entry_id, teach, write }
import ../rules/sample

with test_tabs

test "the tabs count the sentences that need something, among those that a search finds" {
  tab = open_tab("/sentences")
  expect tab.texts(css("[role=tab]"))
    == ["All (17)", "Words to match (2)", "Untaught words (1)", "Not in a lesson (2)"]
  tab.click("Untaught words (1)")
  expect tab.texts(css(".translation")) == ["The girl is eating."]

  tab.click("All (17)")
  tab.type("Search sentences", "lou tama")
  expect tab.texts(css(".translation")) == ["This is my father."]
  expect tab.texts(css("[role=tab]"))
    == ["All (1)", "Words to match (0)", "Untaught words (0)", "Not in a lesson (0)"]
}

test "a search finds a sentence across its punctuation" {
  tab = open_tab("/sentences")
  tab.type("Search sentences", "manuia faafetai")
  expect tab.count(css(".sentence")) == 1 and tab.is_visible("Edit Manuia, faʻafetai lava.")
}

test "a search for punctuation alone is a blank one" {
  tab = open_tab("/sentences?find=%3F")
  expect tab.texts(css("[role=tab]")).first() == "All (17)"
  store_book(tab, Book())
  expect tab.is_visible("There are no sentences yet.")
  tab.visit("/words?find=%3F")
  expect tab.is_visible("There are no words yet.")
}

test "a sentence is matched as it's typed, and keeps the meaning that was chosen" {
  tab = open_tab("/sentences?find=sina+is+sl")
  tab.click("Add a sentence")
  tab.type(css("#sentence"), "'O lo'o tōfā")
  expect tab.texts(css("dialog .caption")) == ["is …-ing", "which?"]
  tab.click(css("dialog .note button", showing: "sleep"))
  tab.paste(css("#sentence"), " Sina.")
  expect tab.texts(css(".track b")) == ["Fits from lesson 3"]
  expect tab.texts(css(".track .too-early")) == ["1", "2"]

  tab.type("Use it in", "2. Family")
  expect tab.texts(css("dialog .too-soon .letters")) == ["ʻO loʻo", "tōfā"]
  tab.click("Add it")
  expect tab.texts(css("dialog [role=alert]")) == ["Give the English translation."]

  tab.type("English", "Sina is sleeping.")
  tab.click("Add it")
  expect tab.texts(css(".caption")) == ["is …-ing", "sleep", "a woman’s name"]
  expect tab.value("Lesson for ʻO loʻo tōfā Sina.") == "2"
}

test "a missing word is added from its sentence" {
  tab = open_tab("/sentences?find=cat")
  tab.click("Add it to the word list…")
  tab.type("Meaning", "cat")
  tab.type("Teach it in", "4. Food and drink")
  expect tab.texts(css(".outcomes small")) == ["Earliest lesson: none → 4"]
  tab.click("Add it")
  expect tab.texts(css(".earliest")) == ["Fits from lesson 4"]
}

test "editing keeps the chosen meanings and ends the approval, unless nothing was changed" {
  tab = open_tab("/sentences?find=hello")
  tab.click("Edit Tālofa lava, Sina!")
  tab.click("Save")
  expect tab.texts(css(".sentence .badge")) == ["Approved by Sample speaker"]

  tab.click("Edit Tālofa lava, Sina!")
  tab.type(css("#sentence"), "Tālofa lava, teine!")
  tab.click("Save")
  expect tab.texts(css(".caption")) == ["hello", "very", "girl"]
  expect tab.texts(css(".sentence .badge")) == ["Waiting for a speaker"]
}

test "a phrase that's read word by word stays so in the form, and when the edit is saved" {
  tab = open_tab("/sentences?find=manuia")
  tab.click(css(".word", showing: "faʻafetai lava"))
  tab.click("Read word by word")
  tab.click("lava very")
  tab.click("Edit Manuia, faʻafetai lava.")
  tab.type(css("#sentence"), "Manuia, faʻafetai lava!")
  expect tab.texts(css("dialog .caption")) == ["well", "thank you", "very"]
  expect tab.count(css("dialog .note")) == 0

  tab.click("Save")
  expect tab.is_visible("Edit Manuia, faʻafetai lava!")
  expect tab.texts(css(".caption")) == ["well", "thank you", "very"]
  expect tab.count(css(".note.unlinked")) == 0
}

test "a sentence that's tried on the first screen gets hints, and can be added" {
  tab = open_tab("/")
  tab.type(css("#trial"), "Talofa, Sina")
  expect tab.texts(css(".note > span"))
    == ["Talofa isn’t in the word list. Did you mean tālofa (hello)?"]
  tab.type(css("#trial"), "Tālofa, Sina")
  expect tab.texts(css(".track b")) == ["Fits from lesson 1"]

  tab.click("Add to the book…")
  expect tab.value("Use it in") == "1"
  tab.type("English", "Hello, Sina")
  tab.click("Add it")
  expect tab.texts(css("#summary")) == ["0 of 4 lessons ready · 39 words · 18 sentences"]
}

test "a word that was matched to the wrong meaning is given a new one, and asked about" {
  tab = open_tab("/sentences?find=boy")
  tab.click(css(".word", showing: "tama"))
  tab.click("Another meaning…")
  tab.type("Meaning", "child")
  tab.click("Add it")
  tab.click("tama child")
  expect tab.texts(css(".caption")) == ["is …-ing", "sleep", "the", "child", "in", "the", "house"]
  expect tab.texts(css(".sentence .badge")) == ["Waiting for a speaker"]
}

test "editing only the English keeps a word that a correction left in single quotes" {
  var book = Book()
  (who, _) = (teach(edit book, "hai", "who"), teach(edit book, "ʻai", "eat"))
  _ = write(edit book, "‘hai’")
  book.respell(who, "ai")
  approve_all(edit book)

  tab = open_tab("/sentences")
  store_book(tab, book)
  tab.click("Edit ‘ai’")
  tab.type("English", "Who?")
  expect tab.texts(css("dialog .caption")) == ["who"]
  tab.click("Save")
  expect tab.is_visible("Edit ‘ai’") and tab.texts(css(".caption")) == ["who"]
  expect tab.texts(css(".translation")) == ["Who?"]
  expect tab.texts(css(".sentence .badge")) == ["Waiting for a speaker"]
}

test "editing only the English keeps a link that another tab has just vouched for" {
  tab = open_tab("/sentences?find=your+mother")
  tab.click("Edit ʻO Sina lou tina.")
  var book = sample.course()
  _ = book.add_entry(NewEntry { spelling: "tina", meaning: "wedge" }, keeps_links: true)
  store_book(tab, book)
  tab.type("English", "Sina is your mother!")
  tab.click("Save")
  expect tab.texts(css(".caption")) == ["noun marker", "a woman’s name", "your", "mother"]
}

test "a meaning can be chosen in an edit that leaves the Samoan as it is" {
  tab = open_tab("/sentences?find=enough")
  tab.click("Edit ʻUa lava le vai.")
  tab.click(css("dialog .note button", showing: "enough"))
  tab.click("Save")
  expect tab.texts(css(".caption")) == ["is now", "enough", "the", "water"]
}

const about_bars =
  "A bar on its own doesn’t make a long vowel. Take it out, and use the keys for ā ē ī ō ū."

test "a loose bar is refused in a new sentence and in an edit" {
  (opener, accept) = each(("Add a sentence", "Add it"), ("Edit ʻO loʻu tamā lenei.", "Save"))
  tab = open_tab("/sentences?find=father")
  tab.click(opener)
  tab.type(css("#sentence"), "ʻO loʻu tama¯ lenei.")
  tab.type("English", "This is my dad.")
  tab.click(accept)
  expect tab.texts(css("dialog [role=alert]")) == [about_bars]
  expect tab.count(css("dialog .reading")) == 0 and tab.is_disabled("Undo")
}

test "a sentence that's tried with a loose bar gets a message in place of a reading" {
  tab = open_tab("/")
  for father in ["tama¯", "ta¯ma", "tamaˉ", "tama‾"] {
    tab.type(css("#trial"), "ʻO loʻu {father} lenei.")
    expect tab.texts(css(".trial [role=alert]")) == [about_bars]
    expect tab.count(css(".reading")) == 0
  }

  tab.type(css("#trial"), "ʻO loʻu tama\u{304} lenei.")
  expect tab.texts(css(".caption")) == ["noun marker", "my", "father", "this"]
  expect tab.texts(css(".track b")) == ["Fits from lesson 2"]
  expect tab.count(css(".trial [role=alert]")) == 0
}

test "Samoan that's been edited keeps its meanings when another tab rewrites the sentence" {
  tab = open_tab("/sentences?find=hello")
  tab.click("Edit Tālofa lava, Sina!")
  tab.type(css("#sentence"), "Tālofa lava, teine!")
  var book = sample.course()
  book.edit_sentence(book.sentences.keys()[0], "Manuia!", "Hello, Sina!")
  store_book(tab, book)
  expect tab.value(css("#sentence")) == "Tālofa lava, teine!" and tab.is_visible("Go on with mine")
  expect tab.texts(css("dialog .caption")) == ["hello", "very", "girl"]
}

test "new English is saved with another tab's correction, and isn't said to replace it" {
  tab = open_tab("/sentences?find=igoa")
  tab.click("Edit ʻO Sina loʻu igoa.")
  tab.type("English", "I am Sina.")
  var book = sample.course()
  book.respell(entry_id(book, "Sina"), "Sīna")
  store_book(tab, book, is_heard: each(true, false))
  expect tab.texts(css("dialog [role=alert]")).is_empty()
  tab.click("Save")
  expect tab.count(css("dialog")) == 0 and tab.is_visible("Edit ʻO Sīna loʻu igoa.")
  expect tab.texts(css(".translation")) == ["I am Sina."]
}

test "new English is saved with another tab's edit, once the form has asked that it be checked" {
  tab = open_tab("/sentences?find=igoa")
  tab.click("Edit ʻO Sina loʻu igoa.")
  tab.type("English", "I am Sina.")
  other = open_tab("/sentences?find=igoa")
  other.click("Edit ʻO Sina loʻu igoa.")
  other.type(css("#sentence"), "ʻO Sina lou igoa.")
  other.click("Save")
  expect tab.texts(css("dialog [role=alert]")) == [
    "The Samoan has been changed since you opened the form, and will stay as it is now. "
      + "Check that your English still fits. Go on with mine",
  ]

  press_in_turn(tab, ["Go on with mine", "Save"])
  expect tab.texts(css("[aria-label='ʻO Sina lou igoa.'] :is(.translation, .badge)"))
    == ["I am Sina.", "Waiting for a speaker"]
}

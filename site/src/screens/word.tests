import test_tabs { BrowserTab, css, open_tab }
import ../page_helpers { correct_word, open_word, store_book }
import ../rules/book { Book }
import ../rules/helpers { approve_all, teach, write }
import ../rules/sample

with test_tabs

test "a correction is previewed, and then made in every sentence that uses the word" {
  tab = open_tab("/words")
  open_word(tab, "tina")
  tab.click("Correct spelling")
  tab.type(css("#spelling"), "tinā")
  expect tab.texts(css(".effects del")) == ["ʻO Sina lou tina.", "ʻO loʻu tina lenei."]
  expect tab.texts(css(".effects li p")) == ["ʻO Sina lou tinā.", "ʻO loʻu tinā lenei."]
  expect tab.texts(css(".outcomes .badge")) == ["Goes back for approval", "Still needs approval"]
  expect tab.texts(css("h1")) == ["tina"]

  tab.click("Correct it")
  expect tab.texts(css("h1")) == ["tinā"] and tab.is_visible("Corrected “tina” to “tinā”.")
  expect tab.texts(css(".letters")) == ["ʻO", "loʻu", "tinā", "lenei", "ʻO", "Sina", "lou", "tinā"]
  expect tab.texts(css(".sentence .badge")) == ["Waiting for a speaker", "Waiting for a speaker"]
}

test "a correction leaves another meaning of the same spelling alone" {
  tab = open_tab("/words")
  open_word(tab, "tōfā")
  expect tab.texts(css("#confusable li")) == ["tōfā sleep"]
  tab.click("Correct spelling")
  tab.type(css("#spelling"), "tofā")
  expect tab.texts(css(".effects li p")) == ["Tofā soifua."]
  expect tab.texts(css("summary")) == [
    "tōfā is also in 1 other entry, and is left alone there.",
    "In 1 sentence, “tōfā” isn’t linked to this meaning, and is left alone.",
  ]

  tab.click("Correct it")
  tab.click(css("#confusable a"))
  expect tab.texts(css(".letters")) == ["ʻO loʻo", "tōfā", "le", "aliʻi", "i", "le", "maota"]
  expect tab.texts(css(".sentence .badge")) == ["Approved by Sample speaker"]
}

test "a blank correction is refused" {
  tab = open_tab("/words")
  open_word(tab, "tina")
  tab.click("Correct spelling")
  tab.type(css("#spelling"), " ")
  tab.click("Correct it")
  expect tab.texts(css("dialog [role=alert]")) == ["Type the Samoan word or phrase."]
}

test "a counterpart is linked from one word, and can be unlinked from the other" {
  tab = open_tab("/words")
  open_word(tab, "inu")
  tab.type("Link a counterpart", "tau")
  tab.press("enter")
  expect tab.texts(css("#counterparts li b")) == ["taumafa"]

  tab.click(css("#counterparts li a"))
  expect tab.texts(css("#counterparts li b")) == ["ʻai", "inu"]
  tab.click("Unlink ʻai")
  expect tab.texts(css("#counterparts li b")) == ["inu"]
}

test "the search for a counterpart takes punctuation for spaces" {
  tab = open_tab("/words")
  open_word(tab, "inu")
  tab.type("Link a counterpart", "Taumafa!")
  tab.press("enter")
  expect tab.texts(css("#counterparts li b")) == ["taumafa"]
}

test "rewording a meaning shows in the sentences, which stay approved" {
  tab = open_tab("/words")
  open_word(tab, "teine")
  tab.click("Edit")
  tab.type("Meaning", "young woman")
  tab.click("Save")
  expect tab.texts(css(".caption")) == ["is …-ing", "eat", "the", "young woman"]
  expect tab.texts(css(".sentence .badge")) == ["Approved by Sample speaker"]
}

test "removing a word is previewed, and closes a form that another tab has open for it" {
  (one, other) = (open_tab("/words"), open_tab("/words"))
  for tab in [one, other] { open_word(tab, "manuia") }
  other.click("Correct spelling")
  one.click("Remove")
  expect one.texts(css(".effects .alert")) == ["“Greetings” will no longer be ready."]
  one.click("Remove it")
  expect one.texts(css("h1")) == ["Words"]
  expect other.is_visible("That is no longer in the book.")
}

test "a sentence's form that was open during a correction doesn't put the old spelling back" {
  one = open_tab("/sentences?find=your+mother")
  one.click("Edit ʻO Sina lou tina.")
  other = open_tab("/words")
  correct_word(other, "tina", "tinā")

  one.type("English", "Sina is your mother!")
  one.click("Save")
  expect other.texts(css(".letters"))
    == ["ʻO", "loʻu", "tinā", "lenei", "ʻO", "Sina", "lou", "tinā"]
}

test "a word's form doesn't erase a note that was written while it was open" {
  (one, other) = (open_tab("/words"), open_tab("/words"))
  for tab in [one, other] { open_word(tab, "tina") }
  one.click("Edit")
  other.click("Edit")
  other.type("Note (optional)", "Also an aunt.")
  other.click("Save")

  one.type("Meaning", "mum")
  one.click("Save")
  expect other.texts(css("#facts")) == ["Everyday · Lesson 2. Family · Also an aunt."]
}

test "a correction tells of the phrase that it leaves misspelled, and the word's page links to it" {
  var book = Book()
  lesson = book.add_lesson("One")
  thanks = teach(edit book, "faafetai", "thank you", lesson)
  _ = teach(edit book, "faafetai tele", "many thanks", lesson)
  _ = teach(edit book, "faafetaiga", "thanksgiving", lesson)
  _ = write(edit book, "Faafetai tele.", lesson)
  approve_all(edit book)

  tab = open_tab("/words/{Int(thanks)}")
  store_book(tab, book)
  tab.click("Correct spelling")
  tab.type(css("#spelling"), "faʻafetai")
  expect tab.texts(css(".containing summary"))
    == ["faafetai is also in 1 phrase, and is left alone there."]
  tab.click(css(".containing summary"))
  expect tab.texts(css(".containing li")) == ["faafetai tele many thanks · 1 sentence"]
  expect tab.texts(css(".effects")) == ["No sentence will change."]

  tab.click("Correct it")
  expect tab.texts(css("h1")) == ["faʻafetai"]
  expect tab.texts(css("#phrases a")) == ["faafetai tele many thanks"]
  tab.click(css("#phrases a"))
  expect tab.texts(css("h1")) == ["faafetai tele"]
  expect tab.texts(css(".letters")) == ["Faafetai tele"]
  expect tab.texts(css(".sentence .badge")) == ["Approved by Mele"]
}

test "a correction counts each phrase's sentences" {
  tab = open_tab("/words")
  open_word(tab, "ʻo")
  tab.click("Correct spelling")
  expect tab.texts(css(".containing summary"))
    == ["ʻo is also in 2 phrases, and is left alone there."]
  tab.click(css(".containing summary"))
  expect tab.texts(css(".containing li"))
    == ["ʻo ā mai ʻoe how are you · 1 sentence", "ʻo loʻo is …-ing · 5 sentences"]
}

test "a word's other meaning is in the same notice, and isn't called a phrase" {
  tab = open_tab("/words")
  open_word(tab, "lava")
  tab.click("Correct spelling")
  expect tab.texts(css(".containing summary"))
    == ["lava is also in 1 phrase and 1 other entry, and is left alone there."]
}

test "a correction doesn't count a phrase that has a look-alike, or a longer word" {
  (typed, notices) = each(("lē", 1), ("le", 0), ("ai", 0))
  var book = sample.course()
  _ = teach(edit book, "lē lelei", "bad")
  tab = open_tab("/words")
  open_word(tab, typed)
  store_book(tab, book)
  tab.click("Correct spelling")
  expect tab.texts(css(".containing summary"))
    == ["{typed} is also in 1 phrase, and is left alone there."].first_items(notices)
}

table Piece | written: Str | small: Str | bare: Str {
  plain     | "ai"         | "ai"       | "ai"
  capital   | "Ai"         | "ai"       | "ai"
  stop      | "ʻai"        | "ʻai"      | "ai"
  long      | "Āi"         | "āi"       | "ai"
  ending    | "vai"        | "vai"      | "vai"
  beginning | "aiā"        | "aiā"      | "aia"
}

fn spelled(pieces: [Piece]) -> Text { pieces.map(piece => "{piece.written}").join(" ") }

fn has_run(words: [Str], run: [Str]) -> Bool {
  words.size > 0 and (words.starts_with(run) or has_run(words[1..], run))
}

test "of all spellings of up to three words, just those that have an entry's words are named" {
  set_time_limit(120s)
  var spellings = List<List<Piece>>()
  for first in Piece.all {
    spellings.push([first])
    for second in Piece.all {
      spellings.push([first, second])
      for third in Piece.all { spellings.push([first, second, third]) }
    }
  }

  var book = Book()
  for at, pieces in spellings { _ = teach(edit book, spelled(pieces), "{at}") }
  tab = open_tab("/")
  store_book(tab, book)

  corrected: List<List<Piece>> = [[:plain], [:stop], [:ending], [:capital, :long], [:plain, :plain]]
  for own in corrected {
    var named = List<Text>(), linked = List<Text>()
    for pieces in spellings.filter(pieces => pieces != own) {
      if has_run(pieces.map(each => each.small), own.map(each => each.small)) {
        named.push(spelled(pieces))
      }

      if pieces.size > 1 and has_run(pieces.map(each => each.bare), own.map(each => each.bare)) {
        linked.push(spelled(pieces))
      }
    }

    tab.visit("/words/{1 + (spellings.find(own) else panic("it's listed"))}")
    expect tab.texts(css("#phrases b")).sorted() == linked.sorted()
    tab.click("Correct spelling")
    tab.click(css(".containing summary"))
    expect tab.texts(css(".containing li b")).sorted() == named.sorted()
  }
}

test "removing one of two meanings doesn't give the other to a word that was asking" {
  tab = open_tab("/words")
  open_word(tab, "enough")
  tab.click("Remove")
  tab.click("Remove it")
  tab.visit("/sentences?find=enough")
  expect tab.texts(css(".caption")) == ["is now", "which?", "the", "water"]
  expect tab.texts(css(".note > *"))
    == ["Is this what lava means here?", "lava very", "Another meaning…"]
}

test "an address that no word has says so" {
  expect open_tab("/words/99").texts(css("h1")) == ["There’s no such word"]
}

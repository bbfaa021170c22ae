import test_tabs { css, open_tab }

with test_tabs

test "a lesson names the word that it uses too soon, and is ready once that sentence has moved" {
  tab = open_tab("/")
  tab.click("At home")
  expect tab.texts(css(".note span")) == ["ʻai (eat) isn’t taught until lesson 4."]
  expect tab.texts(css(".word.too-soon .letters")) == ["ʻai"]
  expect tab.texts(css(".earliest"))
    == ["Fits from lesson 3", "Fits from lesson 3", "Fits from lesson 4"]

  tab.type("Lesson for ʻO loʻo ʻai le teine.", "4. Food and drink")
  expect tab.texts(css("#standing")) == ["Ready 2 approved sentences."]
  tab.reload()
  expect tab.texts(css("#standing")) == ["Ready 2 approved sentences."]
}

test "a spelling with two meanings is asked about, and the answer decides where it fits" {
  tab = open_tab("/lessons/4")
  card = `[aria-label="ʻUa lava le vai."]`
  expect tab.is_visible("Which meaning does lava have here?")
  expect tab.texts(css("{card} .earliest")) == ["No lesson fits until each word has a meaning"]

  tab.click(css(".note button", text: "lava enough"))
  expect tab.texts(css("{card} .caption")) == ["is now", "enough", "the", "water"]
  expect tab.texts(css("{card} sup")) == [", lesson 4", ", lesson 4", ", lesson 2", ", lesson 4"]
  expect tab.texts(css("{card} .earliest")) == ["Fits from lesson 4"]
  expect tab.count(css(".note")) == 0
}

test "a phrase can be read word by word, and as a phrase again" {
  tab = open_tab("/lessons/1")
  card = `[aria-label="Manuia, faʻafetai lava."]`
  tab.click(css("{card} .word:nth-child(2)"))
  tab.click("Read word by word")
  expect tab.texts(css("{card} .caption")) == ["well", "thank you", "which?"]
  expect tab.texts(css("{card} .badge")) == ["Waiting for a speaker"]

  tab.click(css("{card} .note.unlinked button", text: "Read faʻafetai lava as a phrase"))
  expect tab.texts(css("{card} .caption")) == ["well", "thank you very much"]
}

test "a spare sentence is offered to the earliest lesson that it fits" {
  tab = open_tab("/lessons/3")
  expect tab.count(css("#spare")) == 0
  tab.click("Food and drink")
  expect tab.texts(css("#spare .translation")) == ["The water isn’t good."]
}

test "a double click deletes one sentence, and not the one that takes its place" {
  tab = open_tab("/lessons/1")
  tab.double_click("Delete Tālofa lava, Sina!")
  expect tab.count(css(".sentence")) == 3
}

test "a lesson links to those on either side of it, and an address that no lesson has says so" {
  tab = open_tab("/lessons/2")
  expect tab.texts(css(".neighbors a")) == ["Greetings", "At home"]
  tab.visit("/lessons/4")
  expect tab.texts(css(".neighbors a")) == ["At home"]
  tab.visit("/lessons/99")
  expect tab.texts(css("h1")) == ["There’s no such lesson"]
}

import test_tabs { BrowserTab, css, open_tab }

with test_tabs

const about_removal = "The lesson that was picked has been removed."

fn remove_in_another_tab(address: Str) {
  other = open_tab(address)
  other.click("Remove")
  other.click("Remove it")
}

test "a word whose lesson is removed while it's being typed is added in no lesson" {
  tab = open_tab("/lessons/2")
  tab.click("Add a word")
  tab.type(css("#spelling"), "pusi")
  tab.type("Meaning", "cat")
  remove_in_another_tab("/lessons/2")
  expect tab.is_visible(about_removal) and tab.value("Teach it in") == "0"
  expect (tab.value(css("#spelling")), tab.value("Meaning")) == ("pusi", "cat")
  expect tab.texts(css(".effects li p")) == ["ʻO loʻo moe le pusi."]

  tab.click("Add it")
  tab.visit("/words?find=pusi")
  expect tab.texts(css("tbody td")) == ["pusi", "cat", "Everyday", "", "Not in a lesson", "1"]
}

test "a sentence whose lesson is removed while it's being typed is added in no lesson" {
  tab = open_tab("/lessons/2")
  tab.click("Add a sentence")
  tab.type(css("#sentence"), "Tālofa!")
  tab.type("English", "Hi!")
  remove_in_another_tab("/lessons/2")
  expect tab.is_visible(about_removal) and tab.value("Use it in") == "0"
  expect (tab.value(css("#sentence")), tab.value("English")) == ("Tālofa!", "Hi!")

  tab.click("Add it")
  tab.visit("/sentences?shelf=spare")
  expect tab.texts(css(".translation")).first() == "Hi!"
}

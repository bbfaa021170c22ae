import test_tabs { css, open_tab }

with test_tabs

test "a new lesson needs a title, comes last, isn't ready while it's empty, and can be renamed" {
  tab = open_tab("/")
  tab.click("Add a lesson")
  tab.click("Add it")
  expect tab.texts(css("dialog [role=alert]")) == ["Give the lesson a title."]
  tab.type("Title", "The sea")
  tab.click("Add it")
  tab.click("The sea")
  expect tab.texts(css("#standing")) == ["Not ready No sentences yet."]

  tab.click("Rename")
  tab.type("Title", "Fishing")
  tab.click("Save")
  expect tab.texts(css("h1")) == ["5 Fishing"]
}

test "reordering previews which lessons it mends and which it holds up" {
  tab = open_tab("/")
  tab.click("Reorder")
  tab.drag(
    css(".lesson-order span", text: "4. Food and drink"),
    css(".lesson-order span", text: "3. At home"),
  )
  expect tab.texts(css(".effects .alert")) == ["“At home” will be ready."]
  expect tab.texts(css(".effects li p")) == ["ʻO loʻo ʻai le teine.", "ʻO loʻo taumafa le aliʻi."]
  expect tab.texts(css(".outcomes :is(.success, .danger)"))
    == ["Now fits lesson 4", "Holds up lesson 3"]

  tab.click("Save this order")
  expect tab.texts(css("ol h2")) == ["Greetings", "Family", "Food and drink", "At home"]
}

test "removing a lesson keeps its words and sentences" {
  tab = open_tab("/lessons/4")
  tab.click("Remove")
  expect tab.texts(css(".effects h3")) == ["This affects 5 sentences"]
  tab.click("Remove it")
  expect tab.texts(css("#summary")) == ["1 of 3 lessons ready · 39 words · 17 sentences"]
  expect tab.count(css(".unplaced li b")) == 11

  tab.visit("/lessons/4")
  expect tab.texts(css("h1")) == ["There’s no such lesson"]
}

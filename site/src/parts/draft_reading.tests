import test_tabs { css, open_tab }

with test_tabs

test "a sentence that's being tried follows the word list, and keeps the meaning that was chosen" {
  (spelling, captions) = each(
    ("aisa", "enough | water | new"),
    ("vai aisa", "enough | new"),
    ("vai", "enough | which? | not listed"),
  )
  tab = open_tab("/")
  tab.type(css("#trial"), "Lava vai aisa.")
  tab.click(css(".note button", showing: "enough"))
  tab.click("Add it to the word list…")
  tab.type(css("#spelling"), spelling)
  tab.type("Meaning", "new")
  tab.click("Add it")
  expect tab.texts(css(".caption")).join(" | ") == captions
}

import test_tabs { css, open_tab }

with test_tabs

test "the course says which lessons are ready, and what holds up the others" {
  tab = open_tab("/")
  expect tab.texts(css("#summary")) == ["1 of 4 lessons ready · 39 words · 17 sentences"]
  expect tab.texts(css(".lesson-heading .badge"))
    == ["Ready", "Not ready", "Not ready", "Not ready"]
  expect tab.texts(css("ol .lesson-heading p")) == [
    "4 approved sentences.",
    "1 sentence needs approval.",
    "1 sentence uses an untaught word.",
    "1 sentence has a word to match. 2 sentences need approval.",
  ]
  expect tab.texts(css("li.lesson:nth-child(3) .chips b"))
    == ["aliʻi", "fale", "i", "maota", "moe", "ʻo loʻo", "tōfā"]
}

test "an address that isn't the page's leads back to the course" {
  tab = open_tab("/nowhere")
  tab.click("Back to the course")
  expect tab.is_visible("The course")
}

import test_tabs { css, open_tab }

with test_tabs

test "the course says which lessons are ready, and what holds up the others" {
  tab = open_tab("/")
  expect tab.texts(css("#summary")) == ["1 of 4 lessons ready · 39 words · 17 sentences"]
  expect tab.texts(css(".lesson-heading .badge"))
    == ["Ready", "Not ready", "Not ready", "Not ready"]
  expect tab.texts(css("ol .lesson-heading p")) == [
    "4 approved sentences.",
    "1 sentence needs approval.",
    "1 sentence uses an untaught word.",
    "1 sentence has a word to match. 2 sentences need approval.",
  ]
  expect tab.texts(css("li.lesson:nth-child(3) .chips b"))
    == ["aliʻi", "fale", "i", "maota", "moe", "ʻo loʻo", "tōfā"]
}

test "an address that isn't the page's leads back to the course" {
  tab = open_tab("/nowhere")
  tab.click("Back to the course")
  expect tab.is_visible("The course")
}

test "every screen fits a phone" {
  set_time_limit(120s)
  tab = open_tab("/")
  tab.resize(360, 740)
  for address in ["/", "/lessons/3", "/words", "/words/6", "/sentences", "/review", "/backup"] {
    tab.visit(address)
    expect not tab.overflows_horizontally(css("html"))
  }
}

test "a drag that's given up opens no preview" {
  set_time_limit(120s)
  tab = open_tab("/")
  tab.hover(css(".chips b", text: "Sina"))
  tab.pointer_down()
  tab.hover(css(".chips b", text: "tamā"))
  tab.press("escape")
  tab.pointer_up()
  expect tab.count(css("dialog")) == 0 and tab.address() == "/"
  expect tab.texts(css("li.lesson:first-child .chips b")).has("Sina")
}

test "clicking and typing at random breaks nothing" {
  set_time_limit(180s)
  open_tab(each("/", "/lessons/4", "/words/6", "/review")).run_random_steps(40)
}

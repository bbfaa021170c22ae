import test_tabs { css, open_tab }
import ../forms/bring_in/browsers { download, give }
import ../page_helpers { saved_book }

with test_tabs

test "each card tells of its own last file, and only a problem is shown as one" {
  tab = open_tab("/backup")
  file = download(tab)
  for button in ["Open a file", "Bring in a copy"] { give(tab, button, "Tālofa") }
  expect tab.count(css(".card .alert.danger")) == 2

  give(tab, "Bring in a copy", file)
  expect tab.count(css(".card .alert")) == 2 and tab.count(css(".card .alert.danger")) == 1
  give(tab, "Open a file", file)
  tab.click("Cancel")
  expect tab.texts(css(".card .alert"))
    == ["“copy.json” wasn’t brought in. It has nothing new for this book."]
}

test "a card takes another file once the last has been declined or opened" {
  tab = open_tab("/backup")
  before = download(tab)
  for (answer, file) in [
    ("Cancel", export.to_file(Book())),
    ("Replace it", export.to_file(Book())),
    ("Replace it", before),
  ] {
    give(tab, "Open a file", file)
    tab.click(answer)
    expect (saved_book(tab) == export.from_file(file)) == (answer != "Cancel")
  }
}

// What the page says when the book on the screen isn't the one in storage.
import test_tabs { css, open_tab }
import ../page_helpers { store_text }

with test_tabs

test "a saved book that can't be read is reported, and can be downloaded" {
  tab = open_tab("/")
  store_text(tab, "damaged", is_heard: false)
  tab.reload()
  tab.click("Download what was saved")
  expect tab.downloads()[0].text() == "damaged"
}

test "a change that can't be saved is reported for as long as that lasts, and can be downloaded" {
  tab = open_tab("/lessons/1")
  tab.set_storage_full(true)
  tab.click("Rename")
  tab.type("Title", "Saying hello")
  tab.click("Save")
  tab.click("Download the book now")
  expect tab.downloads()[0].text().contains("Saying hello")

  tab.set_storage_full(false)
  tab.click("Delete Tōfā soifua.")
  expect not tab.is_visible("Download the book now")
  tab.reload()
  expect tab.texts(css("h1")) == ["1 Saying hello"]
}

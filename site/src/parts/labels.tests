import test_tabs { css, open_tab }
import ../page_helpers { store_book }
import ../rules/book { Book }

with test_tabs

test "a message sets off the whole of what it quotes, wherever that has quotations of its own" {
  tab = open_tab("/lessons/1")
  pieces = ["a", "“a”", "“a “e” i”", "““a””"]
  first = pieces[each(0..pieces.size)]
  for second in pieces {
    var book = Book()
    _ = book.add_lesson("{first}, {second}")
    store_book(tab, book)
    if tab.count(css("dialog")) == 0 { tab.click("Remove") }
    expect tab.texts(css("dialog h2")) == ["Remove {first}, {second}?"]
    expect tab.texts(css("dialog .quoted")) == ["{first}, {second}"]
  }
}

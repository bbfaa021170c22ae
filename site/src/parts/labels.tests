import test_tabs { css, open_tab }
import ../rules/export

with test_tabs

test "a message sets off the whole of what it quotes, wherever that has quotations of its own" {
  tab = open_tab("/lessons/1")
  pieces = ["a", "“a”", "“a “e” i”", "““a””"]
  first = pieces[each(0..pieces.size)]
  for second in pieces {
    var book = Book()
    _ = book.add_lesson("{first}, {second}")
    tab.store(:unsent, "book", export.to_file(book))
    if tab.count(css("dialog")) == 0 { tab.click("Remove") }
    expect tab.texts(css("dialog h2")) == ["Remove {first}, {second}?"]
    expect tab.texts(css("dialog .quoted")) == ["{first}, {second}"]
  }
}

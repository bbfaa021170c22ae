// Each form that's filled in from the book, against each change that can be made while it's open.
import test_tabs { BrowserTab, css, open_tab }
import ../rules/entry { EntryId, LessonId }
import ../rules/export
import ../rules/helpers { teach, write }
import ../rules/sentence { SentenceId }

with test_tabs

const first = LessonId(1)
const second = LessonId(2)
const very = EntryId(3)
const enough = EntryId(4)
const example = SentenceId(5)

fn small_book() -> Book {
  var book = Book()
  _ = (book.add_lesson("One"), book.add_lesson("Two"))
  _ = (teach(edit book, "lava", "very", first), teach(edit book, "lava", "enough", first))
  _ = write(edit book, "Lava.", first)
  book.choose_meaning(example, 0, very)
  book
}

table Editor  | address: Str | button: Str {
  title       | "/lessons/1" | "Rename"
  order       | "/"          | "Reorder"
  description | "/words/3"   | "Edit"
  spelling    | "/words/3"   | "Correct spelling"
  lesson      | "/words/3"   | "Move"
  sentence    | "/lessons/1" | "Edit Lava."
}

fn open_form(editor: Editor) -> BrowserTab {
  tab = open_tab(editor.address)
  tab.store(:unsent, "book", export.to_file(small_book()))
  tab.click(editor.button)
  tab
}

fn saved_book(tab: BrowserTab) -> Book? { export.from_file(try tab.stored(:unsent, "book")) }

// Each comes with the forms whose fields it puts out of date.
const their_changes: List<(Change, List<Editor>)> = [
  (:rename_lesson(first, "Theirs"), [:title]),
  (:order_lessons([second, first]), [:order]),
  (:describe_entry(very, "much", :everyday, ""), [:description]),
  (:describe_entry(very, "very", :respectful, ""), [:description]),
  (:describe_entry(very, "very", :everyday, "A note."), [:description]),
  (:respell(very, "lāva"), [:spelling, :sentence]),
  (:move_entry(very, second), [:lesson]),
  (:edit_sentence(example, "Lava.", small_book().sentences[example].words, "Theirs."), [:sentence]),
  (:choose_meaning(example, 0, enough), [:sentence]),
  (:place_sentence(example, second), []),
]

test "a form leaves alone whatever was saved while it was open, and says so if they clash" {
  set_time_limit(180s)
  editor = each(Editor.all)
  (change, outdated) = their_changes[each(0..their_changes.size)]
  theirs = changed(small_book(), change)
  tab = open_form(editor)
  tab.store(:unsent, "book", export.to_file(theirs))
  tab.click(css("dialog footer .primary"))
  expect saved_book(tab) == theirs
  expect tab.is_visible(css("dialog .alert[role=alert]")) == outdated.has(editor)
}

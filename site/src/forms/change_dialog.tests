// Each form that's filled in from the book, against each change that can be made while it's open.
import test_tabs { BrowserTab, css, open_tab }
import ../page_helpers { saved_book, store_book }
import ../rules/book { Book, NewEntry }
import ../rules/entry { EntryId, LessonId }
import ../rules/helpers { teach, write }
import ../rules/sentence { SentenceId }

with test_tabs

const first = LessonId(1)
const second = LessonId(2)
const very = EntryId(3)
const enough = EntryId(4)
const example = SentenceId(5)

fn small_book() -> Book {
  var book = Book()
  _ = (book.add_lesson("One"), book.add_lesson("Two"))
  _ = (teach(edit book, "lava", "very", first), teach(edit book, "lava", "enough", first))
  _ = write(edit book, "Lava.", first)
  book.choose_meaning(example, 0, very)
  book
}

table Editor  | address: Str | button: Str {
  title       | "/lessons/1" | "Rename"
  order       | "/"          | "Reorder"
  description | "/words/3"   | "Edit"
  spelling    | "/words/3"   | "Correct spelling"
  lesson      | "/words/3"   | "Move"
  sentence    | "/lessons/1" | "Edit Lava."
}

fn open_form(tab: BrowserTab, editor: Editor) {
  store_book(tab, small_book())
  tab.click(editor.button)
}

// Each comes with the forms whose fields it puts out of date.
const their_changes: List<(Change, List<Editor>)> = [
  (:rename_lesson(first, "Theirs"), [:title]),
  (:order_lessons([second, first]), [:order]),
  (:describe_entry(very, "much", :everyday, ""), [:description]),
  (:describe_entry(very, "very", :respectful, ""), [:description]),
  (:describe_entry(very, "very", :everyday, "A note."), [:description]),
  (:respell(very, "lāva"), [:spelling]),
  (:move_entry(very, second), [:lesson]),
  (:edit_sentence(example, "Lava.", small_book().sentences[example].words, "Theirs."), [:sentence]),
  (:choose_meaning(example, 0, enough), [:sentence]),
  (:place_sentence(example, second), []),
]

test "a form leaves alone whatever was saved while it was open, and says so if that makes it out of date" {
  set_time_limit(180s)
  editor = each(Editor.all)
  tab = open_tab(editor.address)
  for (change, outdated) in their_changes {
    open_form(tab, editor)
    theirs = changed(small_book(), change)
    store_book(tab, theirs)
    tab.click(css("dialog footer .primary"))
    expect saved_book(tab) == theirs
    expect tab.is_visible(css("dialog .alert[role=alert]")) == outdated.has(editor)
    tab.press("escape")
  }
}

// Each of these changes the word list, or the Samoan of "Lava i le fale.", which is read word by
// word.
const changes_to_samoan: List<Change> = [
  :add_entry(NewEntry { spelling: "le", meaning: "an" }, keeps_links: true),
  :add_entry(NewEntry { spelling: "le", meaning: "an" }, keeps_links: false),
  :add_entry(NewEntry { spelling: "le fale", meaning: "indoors" }, keeps_links: false),
  :add_entry(NewEntry { spelling: "fale", meaning: "house" }, keeps_links: false),
  :respell(very, "lāva"),
  :respell(enough, "le"),
  :respell(enough, "lava i"),
  :remove_entry(very),
  :choose_meaning(example, 0, enough),
  :join_phrase(example, "le fale"),
  :edit_sentence(example, "Lava i fale.", [], "A translation."),
]

fn word_by_word_book() -> Book {
  var book = small_book()
  _ = (teach(edit book, "le", "the"), teach(edit book, "le fale", "home"))
  book.edit_sentence(
    example,
    "Lava i le fale.",
    "A translation.",
    copy book.sentences[example].words,
  )
  book.split_phrase(example, 2)
  book
}

test "whatever is saved while its form is open, changing a sentence's English changes no Samoan" {
  set_time_limit(180s)
  book = word_by_word_book()
  tab = open_tab("/sentences")
  is_heard = each(true, false)
  for change in changes_to_samoan {
    store_book(tab, book)
    tab.click("Edit Lava i le fale.")
    tab.type("English", "Mine.")
    theirs = changed(book, change)
    store_book(tab, theirs, is_heard: is_heard)
    tab.press_in("English", "enter")
    if tab.is_visible("Go on with mine") {
      tab.click("Go on with mine")
      tab.press_in("English", "enter")
    }

    saved = saved_book(tab).sentences[example]
    expect (saved.words, saved.translation) == (theirs.sentences[example].words, "Mine.")
  }
}

test "a sentence's form says that it will replace a change just when going on does" {
  set_time_limit(180s)
  book = word_by_word_book()
  tab = open_tab("/sentences")
  (field, typed) = each(("English", "Mine."), (css("#sentence")[..], "Le."))
  for change in changes_to_samoan + [:edit_sentence(example, "Lava i le fale.", [], "Theirs.")] {
    store_book(tab, book)
    tab.click("Edit Lava i le fale.")
    tab.type(field, typed)
    after = changed(book, change)
    store_book(tab, after)
    is_warned = tab.has_text(css("dialog"), "replace that change")
    if tab.is_visible("Go on with mine") { tab.click("Go on with mine") }
    tab.press_in("English", "enter")

    (was, theirs) = (book.sentences[example], after.sentences[example])
    saved = saved_book(tab).sentences[example]
    expect is_warned
      == ((theirs.words != was.words and saved.words != theirs.words)
        or (theirs.translation != was.translation and saved.translation != theirs.translation))
  }
}

test "after that warning, what was typed is still there, and can be saved on purpose" {
  tab = open_tab(Editor.title.address)
  open_form(tab, :title)
  tab.type("Title", "Mine")
  store_book(tab, changed(small_book(), :rename_lesson(first, "Theirs")))
  tab.double_click("Save")
  expect tab.texts(css("h1")) == ["1 Theirs"]

  tab.click("Go on with mine")
  tab.press_in("Title", "enter")
  expect tab.texts(css("h1")) == ["1 Mine"]
}

test "a form finds a change that its tab hadn't heard of" {
  tab = open_tab(Editor.title.address)
  open_form(tab, :title)
  theirs = changed(small_book(), :rename_lesson(first, "Theirs"))
  store_book(tab, theirs, is_heard: false)
  tab.click("Save")
  expect saved_book(tab) == theirs and tab.is_visible("Go on with mine")
}

import test_tabs { BrowserTab, css, open_tab }
import ../page_helpers { saved_book, store_book }
import ../rules/book { Book, NewEntry }
import ../rules/change { Change, changed }
import ../rules/entry { EntryId, LessonId }
import ../rules/helpers { teach, write }

with test_tabs

const about_removal = "The lesson that was picked has been removed."

fn remove_in_another_tab(address: Str) {
  other = open_tab(address)
  other.click("Remove")
  other.click("Remove it")
}

test "a word whose lesson is removed while it's being typed is added in no lesson" {
  tab = open_tab("/lessons/2")
  tab.click("Add a word")
  tab.type(css("#spelling"), "pusi")
  tab.type("Meaning", "cat")
  remove_in_another_tab("/lessons/2")
  expect tab.is_visible(about_removal) and tab.value("Teach it in") == "0"
  expect (tab.value(css("#spelling")), tab.value("Meaning")) == ("pusi", "cat")
  expect tab.texts(css(".effects li p")) == ["ʻO loʻo moe le pusi."]

  tab.click("Add it")
  tab.visit("/words?find=pusi")
  expect tab.texts(css("tbody td")) == ["pusi", "cat", "Everyday", "", "Not in a lesson", "1"]
}

test "a sentence whose lesson is removed while it's being typed is added in no lesson" {
  tab = open_tab("/lessons/2")
  tab.click("Add a sentence")
  tab.type(css("#sentence"), "Tālofa!")
  tab.type("English", "Hi!")
  remove_in_another_tab("/lessons/2")
  expect tab.is_visible(about_removal) and tab.value("Use it in") == "0"
  expect (tab.value(css("#sentence")), tab.value("English")) == ("Tālofa!", "Hi!")

  tab.click("Add it")
  tab.visit("/sentences?shelf=spare")
  expect tab.texts(css(".translation")).first() == "Hi!"
}

// Each form that picks a lesson. Of the two words that are moved, one is taught in that lesson.
table Picker | address: Str | opener: Str      | label: Str {
  word       | "/words"     | "Add a word"     | "Teach it in"
  sentence   | "/sentences" | "Add a sentence" | "Use it in"
  move       | "/words/5"   | "Move"           | "Teach it in"
  stay       | "/words/6"   | "Move"           | "Teach it in"
}

fn four_lessons() -> Book {
  var book = Book()
  lessons = ["A", "B", "C", "D"].map(title => book.add_lesson(title))
  _ = (teach(edit book, "le", "the", lessons[3]), teach(edit book, "vai", "water", lessons[1]))
  _ = write(edit book, "Le pusi.", lessons[3])
  book
}

// Fills in the form, with the second lesson picked.
fn fill_in(tab: BrowserTab, picker: Picker) {
  tab.click(picker.opener)
  if picker == :word {
    tab.type(css("#spelling"), "pusi")
    tab.type("Meaning", "cat")
  } else if picker == :sentence {
    tab.type(css("#sentence"), "Vai.")
    tab.type("English", "Water.")
  }

  tab.type(picker.label, "2. B")
}

fn meant(picker: Picker, lesson: LessonId?) -> Change {
  match picker {
    :word => :add_entry(NewEntry { spelling: "pusi", meaning: "cat", lesson }, keeps_links: false)
    :sentence => :add_sentence("Vai.", [], "Water.", lesson)
    :move => :move_entry(EntryId(5), lesson)
    :stay => :move_entry(EntryId(6), lesson)
  }
}

test "whichever lesson is removed, a form shows the one that it'll save, and says if that has gone" {
  set_time_limit(180s)
  picker = each(Picker.all)
  tab = open_tab(picker.address)
  picked = LessonId(2)
  for (removed, shown, is_heard) in [
    (1, "1", true), (2, "0", true), (2, "0", false), (3, "2", true),
  ] {
    store_book(tab, four_lessons())
    fill_in(tab, picker)
    theirs = changed(four_lessons(), :remove_lesson(LessonId(removed)))
    store_book(tab, theirs, is_heard: is_heard)

    // A tab that missed the removal finds out as it saves, and has to show that first.
    if not is_heard {
      tab.click(css("dialog footer .primary"))
      expect saved_book(tab) == theirs
    }

    is_gone = LessonId(removed) == picked
    expect tab.value(picker.label) == shown and tab.is_visible(about_removal) == is_gone
    if picker is :word | :move { expect tab.texts(css(".effects li p")) == ["Le pusi."] }
    tab.click(css("dialog footer .primary"))
    expect tab.count(css("dialog")) == 0
    expect saved_book(tab) == changed(theirs, meant(picker, if is_gone { none } else { picked }))
  }
}

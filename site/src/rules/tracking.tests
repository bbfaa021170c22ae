import ./change { Change, changed }
import ./export
import ./helpers { entry_id, sentence_id }
import ./past { Detail }
import ./sample

const first = Version(101)
const second = Version(102)

fn after(changes: [Change]) -> Book {
  var book = sealed(sample.course(), first)
  for change in changes { book = tracked(book, changed(book, change)) }
  book
}

fn noted(changes: [Change]) -> List<Detail> { after(changes).past.changed.map((key, _) => key.1) }

test "a book has no past until it's downloaded, and no new version until it changes" {
  book = sample.course()
  expect tracked(book, changed(book, :add_lesson("Travel"))).past == Past {}
  expect sealed(after([]), second) == after([]) and after([]).past.versions.keys() == [first]
}

test "a version marks just the details that changed, and names what was added" {
  drink = entry_id(sample.course(), "inu")
  book =
    sealed(after([:describe_entry(drink, "sip", :everyday, ""), :add_lesson("Travel")]), second)
  trail = book.past.trails[:word(drink)]
  expect trail.versions(:meaning) == [second] and trail.versions(:spelling) == [first]
  expect book.past.trails[:lesson(book.lessons[4].id)] == Trail { names: [(second, 61)] }
  expect is_sealed(book) and export.from_file(export.to_file(book)) == book
}

test "a detail that's changed and changed back hasn't changed" {
  drink = entry_id(sample.course(), "inu")
  reworded = Change.describe_entry(drink, "sip", :everyday, "")
  expect noted([reworded]) == [:meaning]
  expect noted([reworded, :describe_entry(drink, "drink", :everyday, "")]).is_empty()
}

test "what follows from a change isn't taken for work on the word or the sentence" {
  book = sample.course()
  expect noted([:respell(entry_id(book, "meaʻai"), "mea ʻai")]) == [:spelling, :reading, :verdict]
  expect not noted([:remove_lesson(book.lessons[3].id)]).has(:lesson)
  expect noted([:remove_entry(entry_id(book, "soifua"))]).all(each => each is not :counterpart(_))

  enough = entry_id(book, "lava", "enough")
  expect noted([:choose_meaning(sentence_id(book, "ʻUa lava le vai."), 1, enough)])
    == [:reading, :samoan, :uses(enough)]
}

test "a word that's moved to a lesson is back where it was once that's removed" {
  book = sample.course()
  food = book.lessons[3].id
  expect noted([:move_entry(entry_id(book, "inu"), food)]) == [:lesson]
  expect not noted([:move_entry(entry_id(book, "inu"), food), :remove_lesson(food)]).has(:lesson)
}

// A saved book has these texts, and taking a change back has to match them.
test "what a removed item, a broken link and an ended approval were is saved as it always has been" {
  book = sample.course()
  (house, polite) = (entry_id(book, "fale"), entry_id(book, "maota"))
  id = sentence_id(book, "Tōfā soifua.")
  past = after([:unpair(house, polite), :remove_entry(entry_id(book, "soifua"))]).past
  expect past.changed[(:word(entry_id(book, "soifua")), :presence)] == "true"
  expect past.changed[(:word(house), :counterpart(polite))] == "true"
  expect past.changed[(:sentence(id), :verdict)] == ""
  expect after([:add_lesson("Travel")]).past.changed.values() == ["false"]
}

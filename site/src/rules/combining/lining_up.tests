import ../export
import ../helpers { entry_id, teach, write }
import ../sample
import ../tracking { sealed }
import ./side { Side }

fn shared() -> Book { sealed(sample.course(), Version(1)) }

test "what both books have keeps its id, and what the copy added comes after what I added" {
  var mine = shared(), theirs = shared()
  _ = teach(edit mine, "moa", "chicken")
  dog = teach(edit theirs, "maile", "dog")
  sentence = write(edit theirs, "Le maile.")
  (mine, theirs) = (sealed(mine, Version(2)), sealed(theirs, Version(3)))

  LineUp { ids, next_id } = line_up(mine, theirs)
  expect (ids[:word(dog)], ids[:sentence(sentence)], next_id) == (62, 63, 64)
  expect ids.all((item, id) => item.id() > 60 or id == item.id())
  side = Side.of(theirs).renumbered(ids)
  links = side.sentences.values()[17].words.map(word => Int(word.entry else panic("no link")))
  expect links == [Int(entry_id(mine, "le")), 62]
}

test "words that both added are one if their spelling and meaning are, capitals aside" {
  (spelling, meaning, is_twin) = each(
    ("pusi", "cat", true),
    ("Pusi", "CAT", true),
    ("pusī", "cat", false),
    ("pusi", "box", false),
  )
  var mine = shared(), theirs = shared()
  cat = teach(edit mine, "pusi", "cat")
  _ = teach(edit theirs, "moa", "chicken")
  other = teach(edit theirs, spelling, meaning)
  ids = line_up(sealed(mine, Version(2)), sealed(theirs, Version(3))).ids
  expect (ids[:word(other)] == Int(cat)) == is_twin
}

test "a full book takes no additions from a copy" {
  text = export.to_file(shared()).replace(`"next_id":61`, `"next_id":9223372036854775806`)
  full = export.from_file(text) else panic("it didn't open")
  var theirs = shared()
  expect line_up(full, theirs).next_id == full.next_id
  _ = teach(edit theirs, "moa", "chicken")
  expect line_up(full, sealed(theirs, Version(2))) fails :full
}

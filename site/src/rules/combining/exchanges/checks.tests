// How the random tests compare books. It goes by names and text, and not by how combining does.
import ../../../forms/copy_wording
import ../../book { Book }
import ../../combining { Combination }
import ../../entry { EntryId, LessonId }
import ../../export
import ../../past { Item }
import ../../sentence { Sentence }
import ../../summary { Summary, summary }
import ../notes { Loss }
import ../sides { Party }
import ../work { bring_in, download, make, preview }

// Whether an item of one book is an item of another, going by their names alone.
pub fn is_same(book: Book, item: Item?, other: Book, its: Item?) -> Bool {
  (some(one), some(another)) = (item, its) else return item == its
  book.past.trails[one].names.any(name => other.past.trails[another].names.has(name))
}

// Whether a speaker who looked at `seen` in its book was looking at `now` in its own.
fn looks_the_same(seen: Sentence, book: Book, now: Sentence, after: Book) -> Bool {
  (seen.text(), seen.translation, seen.words.size) == (now.text(), now.translation, now.words.size)
    and List.filled_by(now.words.size, at => at).all(at => {
      (some(was), some(id)) = (seen.words[at].entry, now.words[at].entry) else return false
      (before, entry) = (book.entries[was], after.entries[id])
      is_same(book, :word(was), after, :word(id))
        and before.spelling == entry.spelling
        and is_same(
          book,
          before.lesson.map(it => Item.lesson(it)),
          after,
          entry.lesson.map(it => Item.lesson(it)),
        )
    })
}

// All that a book says, with no ids. Entries differ in their spelling or their meaning.
pub fn contents(book: Book) -> List<Text> {
  var lines = book.entries.map((id, entry) => {
    linked = book.counterparts(id).map(each => name(book, each.id)).sorted().join(",")
    "{name(book, id)} {entry.register.name} {entry.note} {number(book, entry.lesson)} {linked}"
  })

  for _, each in book.sentences {
    links = each.words.map(word => name(book, word.entry)).join(",")
    verdict = match each.verdict() {
      some(:approval(speaker)) => speaker
      some(:request(request)) => request.text
      none => "waiting"
    }

    lines.push("{each.text()} {links} {each.translation} {number(book, each.lesson)} {verdict}")
  }

  book.lessons.map(lesson => lesson.title) + lines.sorted()
}

pub fn name(book: Book, id: EntryId?) -> Text {
  entry = book.entries[id else return "?"]
  "{entry.spelling}={entry.meaning}"
}

fn number(book: Book, lesson: LessonId?) -> Int { book.lesson_number(lesson) else 0 }

// What has to hold whenever a file is brought in.
pub fn check_exchange(found: Combination, file: Book) {
  Combination { before, after, .. } = found
  expect export.from_file(export.to_file(after)) == after
  expect Set.of(after.entries.values().map(book.repeat_key)).size == after.entries.size

  // No sentence is approved in a form that no speaker approved.
  for _, now in after.sentences {
    expect not now.is_approved() or [before, file].any(side => side.sentences.any((_, seen) => {
      seen.review == now.review and looks_the_same(seen, side, now, after)
    }))
  }

  // No approval or request of mine goes unless the preview tells of it.
  listed = summary(before, after)
  for id, was in before.sentences {
    now = after.sentences.get(id) else continue
    verdict = was.verdict() else continue
    expect now.verdict() == verdict
      or (listed.approved + listed.asked_for).has(id)
      or found.notes.losses.has(Loss { party: :mine, sentence: id, verdict })
  }

  // Nor does a new one of theirs.
  for id, seen in found.sides.theirs.sentences {
    verdict = seen.verdict() else continue
    expect not found.sides.is_new(:theirs, :sentence(id), :verdict)
      or after.sentences.get(id)?.verdict() == seen.verdict()
      or found.agreed.has(:sentence(id))
      or found.notes.losses.has(Loss { party: :theirs, sentence: id, verdict })
  }

  check_wording(found, listed)

  // The same file has nothing new, and nor does a later one that has no more work.
  expect preview(after, file) fails :nothing_new
  var later = copy file
  make(edit later, :add_lesson("Brief"))
  _ = download(edit later)
  make(edit later, :remove_lesson(later.lessons[later.lessons.size - 1].id))
  again = preview(after, download(edit later))
  expect again.notes.clashes.is_empty() and again.notes.left_out.is_empty()
  expect again.notes.losses.is_empty() and contents(again.after) == contents(after)
}

// All of it can be put into words, and the two versions in a clash can be told apart.
fn check_wording(found: Combination, listed: Summary) {
  sides = found.sides
  counted = copy_wording.groups(found, listed).flat_map(group => group.lines)
  expect counted.all(line => line.now.is_empty() or (line.was + line.now).any(it => it.is_marked))
  lines = counted.map(line => line.now.map(piece => piece.text).join("") + line.text)
    + found.notes.left_out.map(each => copy_wording.left_out(sides, each))
    + found.agreed.map(each => copy_wording.agreement(sides, each))
    + found.notes.clashes.map(each => copy_wording.clash_title(sides, each))
  expect lines.all(line => not line.is_blank() and not line.ends_with("· "))
  for clash in found.notes.clashes {
    [mine, theirs] = Party.all.map(party => copy_wording.version(sides, party, clash))
      else panic("there are two sides")

    // Lessons can have the same title here, and words the same meaning.
    expect mine != theirs or clash.detail is :order | :lesson | :samoan
  }
}

// A sentence that comes back from a third book can differ from the copy's with neither being new,
// which only comes to light once there's some work to bring in.
pub fn check_end_up_equal(take one: Book, take other: Book) {
  make(edit other, :add_lesson("Last"))
  _ = bring_in(edit one, edit other)
  expect bring_in(edit other, edit one) == 0
  expect contents(one) == contents(other)
}

// Runs of changes in a small world, where spellings and phrases often collide.
import unicode
import ./export
import ./readiness

table Spelling | text: Str {
  short        | "ai"
  long         | "āi"
  stop         | "ʻai"
  capital      | "Ai"
  phrase       | "ai ʻai"
}

type Pick = Int where 0 <= it <= 3

type Step =
  | add_word(Spelling, meaning: Pick, lesson: Pick, keeps_links: Bool)
  | add_sentence([Spelling; 3], lesson: Pick)
  | respell(Pick, Spelling)
  | move_word(Pick, lesson: Pick)
  | remove_word(Pick)
  | choose(sentence: Pick, at: Pick, word: Pick)
  | split(sentence: Pick, at: Pick)
  | approve(Pick)
  | put_last(lesson: Pick)
  | remove_lesson(Pick)

fn change_for(book: Book, step: Step) -> Change? {
  (words, sentences) = (book.entries.keys(), book.sentences.values())
  lessons = book.lessons.map(lesson => lesson.id)
  match step {
    :add_word(spelled, meaning, lesson, keeps_links) => :add_entry(
      NewEntry { spelling: spelled.text, meaning: "{meaning}", lesson: lessons.get(lesson) },
      keeps_links,
    )
    :add_sentence(parts, lesson) => :add_sentence(
      "{parts[0].text} {parts[1].text}, {parts[2].text}!",
      [],
      "English",
      lessons.get(lesson),
    )
    :respell(word, spelled) => :respell(try words.get(word), spelled.text)
    :move_word(word, lesson) => :move_entry(try words.get(word), lessons.get(lesson))
    :remove_word(word) => :remove_entry(try words.get(word))
    :choose(sentence, at, word) =>
      :choose_meaning((try sentences.get(sentence)).id, at, try words.get(word))
    :split(sentence, at) => :split_phrase((try sentences.get(sentence)).id, at)
    :approve(sentence) => :approve(try sentences.get(sentence), "Mele")
    :put_last(lesson) => :order_lessons([try lessons.get(lesson)])
    :remove_lesson(lesson) => :remove_lesson(try lessons.get(lesson))
  }
}

// Goes through the course as a learner would, until they know every word.
fn first_readable(book: Book, sentence: Sentence) -> Int? {
  var known = List<EntryId?>()
  for at, lesson in book.lessons {
    for id, entry in book.entries {
      if entry.lesson == lesson.id { known.push(id) }
    }

    if sentence.words.all(word => known.has(word.entry)) { return at + 1 }
  }

  none
}

// The only reasons that there can be, in this world, to refuse a change.
fn is_unfair(book: Book, change: Change) -> Bool {
  match change {
    :add_entry(new, _) => book.entries.any(
      (_, each) => each.meaning == new.meaning and is_alike(each.spelling, new.spelling)
    )
    :respell(id, typed) => book.entries.any((other, each) => {
      other != id and each.meaning == book.entries[id].meaning and is_alike(each.spelling, typed)
    })
    :add_sentence(text, _, _, lesson) =>
      book.sentences.any((_, each) => each.text() == text and each.lesson == lesson)
    :choose_meaning(id, at, meaning) => not (book.sentences[id].words.get(at) is some(word)
      and is_alike(word.text, book.entries[meaning].spelling))
    :split_phrase(id, at) =>
      not (book.sentences[id].words.get(at) is some(word) and word.text.has(' '))
    :approve(seen, _) => seen.words.any(word => word.entry is none)
    else => false
  }
}

fn is_alike(a: Str, b: Str) -> Bool { unicode.lower(a) == unicode.lower(b) }

fn small_book() -> Book {
  var book = Book()
  lessons = ["A", "B", "C"].map(title => book.add_lesson(title))
  _ = book.add_entry(NewEntry { spelling: "ai", meaning: "who", lesson: lessons[0] })
  _ = book.add_entry(NewEntry { spelling: "ʻai", meaning: "eat", lesson: lessons[1] })
  id = book.add_sentence("Ai ʻai, ai.", "English", lessons[1])
  book.approve(copy book.sentences[id], "Mele")
  book
}

test "a fair change is accepted, only a correction rewrites a sentence, and the book can be saved" (
  steps: [Step; 12],
) {
  var book = small_book()
  for step in steps {
    change = change_for(book, step) else continue
    after = changed(book, change) catch _ {
      expect is_unfair(book, change)
      continue
    }

    expect not is_unfair(book, change)
    for id, was in book.sentences {
      now = after.sentences[id]
      is_corrected = change is :respell(word, _) and was.uses(word)
      expect is_corrected or now.text() == was.text()
      expect readiness.earliest_lesson(after, now.words) == first_readable(after, now)
    }

    book = after
  }

  expect export.from_file(export.to_file(book)) == book
}

// A book's contents, free of its claims, so that they can be given other ids and built up in steps.
import ../book { Book }
import ../entry { Entry, EntryId, Lesson, LessonId, WordList }
import ../past { Detail, Item, Past, Trail, Version }
import ../sentence { Sentence, SentenceId }
import ../word { Word }

// A link between counterparts has the lower id first, since the sides may differ over their uses.
pub type Link = (EntryId, EntryId)

pub fn link(one: EntryId, other: EntryId) -> Link {
  if one < other { (one, other) } else { (other, one) }
}

pub data Side {
  lessons: List<Lesson> = [],
  entries: WordList = Map(),
  sentences: Map<SentenceId, Sentence> = Map(),
  links: Set<Link> = Set(),
  past: Past = Past {},
}

pub fn Side.of(book: Book) -> Side {
  Side {
    lessons: book.lessons,
    entries: book.entries,
    sentences: book.sentences,
    links: Set.of(book.pairs.map(pair => link(pair.everyday, pair.respectful))),
    past: book.past,
  }
}

pub fn Side.has(self, item: Item) -> Bool {
  match item {
    :course => true
    :lesson(id) => @lessons.any(each => each.id == id)
    :word(id) => @entries.has(id)
    :sentence(id) => @sentences.has(id)
  }
}

pub fn Side.counterparts(self, id: EntryId) -> List<EntryId> {
  @links.filter_map(((one, other)) => if one == id {
    other
  } else if other == id {
    one
  } else {
    none
  })
}

pub fn Side.versions(self, item: Item, detail: Detail) -> List<Version> {
  if @past.trails.get(item) is some(trail) { trail.versions(detail) } else { [] }
}

// The id that each item has in another book.
pub type Ids = Map<Item, Int>

// `ids` has to have every item that has a trail.
pub fn Side.renumbered(self, ids: Ids) -> Side {
  var side = Side { past: Past { versions: copy @past.versions } }
  side.lessons = @lessons.map(each => Lesson { ..each, id: LessonId(ids[:lesson(each.id)]) })
  words = Map.of(@entries.keys(), id => (id, EntryId(ids[:word(id)])))
  for was, entry in @entries {
    id = words[was]
    side.entries[id] = Entry { ..entry, id, lesson: lesson_in(ids, entry.lesson) }
  }

  for was, sentence in @sentences {
    id = SentenceId(ids[:sentence(was)])
    side.sentences[id] = Sentence {
      ..sentence,
      id,
      words: sentence.words.map(word => Word { ..word, entry: word.entry.map(it => words[it]) }),
      lesson: lesson_in(ids, sentence.lesson),
    }
  }

  for (one, other) in @links { side.links.add(link(words[one], words[other])) }
  for item, trail in @past.trails {
    side.past.trails[item.with_id(ids[item])] = renumbered_trail(trail, ids)
  }

  side
}

// A book that was edited by hand may name a lesson that it never had.
fn lesson_in(ids: Ids, lesson: LessonId?) -> LessonId? {
  LessonId(try ids.get(:lesson(try lesson)))
}

// A mark may name a word that was added and removed within one version, and so has no trail.
fn renumbered_trail(trail: Trail, ids: Ids) -> Trail {
  var renumbered = Trail { names: trail.names }
  for detail, versions in trail.marks {
    known_as = match detail {
      :counterpart(id) => Detail.counterpart(EntryId(ids.get(:word(id)) else continue))
      :uses(id) => Detail.uses(EntryId(ids.get(:word(id)) else continue))
      else => detail
    }

    renumbered.marks[known_as] = versions
  }

  renumbered
}

// Puts into words what bringing in a copy would do. Each text is for `Message` to draw.
import ../rules/book { Pair }
import ../rules/combining { Combination }
import ../rules/combining/notes { LeftOut, Loss }
import ../rules/combining/side { Side }
import ../rules/combining/sides { Clash, Party, Sides }
import ../rules/comparison { Piece, Relink, compare }
import ../rules/entry { Entry, EntryId, LessonId }
import ../rules/past { Detail, Item }
import ../rules/sentence { Sentence, SentenceId, Verdict }
import ../rules/summary { Summary }
import ../rules/syllabus

// One of the preview's counts, and what it opens to.
pub data Group { key title: Text, lines: List<Line> }

// If a sentence's Samoan changed, that comes before the text. `was` is empty if it reads the same.
pub data Line { was: List<Piece> = [], now: List<Piece> = [], text: Text }

pub fn plain(texts: [Text]) -> List<Line> { texts.map(text => Line { text }) }

pub fn groups(found: Combination, listed: Summary) -> List<Group> {
  (before, after) = (found.sides.mine, Side.of(found.after))
  (lessons, words, sentences) = (listed.lessons, listed.words, listed.sentences)
  reordered: List<Item> = if listed.is_reordered { [:course] } else { [] }
  added =
    items(lessons.added, words.added, sentences.added).map(item => name_and_details(after, item))
  changed = reordered + items(lessons.changed, words.changed, sentences.changed)
  removed = items(lessons.removed, words.removed, sentences.removed).map(item => name(before, item))
  [
    Group {
      title: "Added",
      lines: plain(added + listed.links.added.map(pair => link(after, pair))),
    },
    Group { title: "Changed", lines: changed.map(item => change(before, after, item)) },
    Group {
      title: "Removed",
      lines: plain(removed + listed.links.removed.map(pair => link(before, pair))),
    },
    Group { title: "Approved", lines: plain(listed.approved.map(id => review(before, after, id))) },
    Group {
      title: "Changes asked for",
      lines: plain(listed.asked_for.map(id => review(before, after, id))),
    },
    Group {
      title: "Approvals and requests that won’t hold",
      lines: plain(found.notes.losses.map(each => loss(found.sides, each))),
    },
  ]
}

fn items(lessons: [LessonId], words: [EntryId], sentences: [SentenceId]) -> List<Item> {
  lessons.map(id => Item.lesson(id))
    + words.map(id => Item.word(id))
    + sentences.map(id => Item.sentence(id))
}

// The side has to have the item.
fn name(side: Side, item: Item) -> Text {
  match item {
    :course => "The lessons"
    :lesson(_) => "The lesson “{value(side, item, :title)}”"
    :word(id) => "“{side.entries[id].spelling}” ({side.entries[id].meaning})"
    :sentence(id) => "“{side.sentences[id].text()}”"
  }
}

fn either_name(sides: Sides, item: Item) -> Text {
  name(if sides.mine.has(item) { sides.mine } else { sides.theirs }, item)
}

fn name_and_details(side: Side, item: Item) -> Text {
  details: List<Text> = match item {
    :course => []
    :lesson(id) =>
      syllabus.number(side.lessons, id).map(number => ["lesson {number}"].list()) else []
    :word(id) => [value(side, item, :register), value(side, item, :lesson), side.entries[id].note]
    :sentence(_) => [value(side, item, :english), value(side, item, :lesson)]
  }

  ([name(side, item)].list() + details.filter(each => each != "")).join(" · ")
}

fn link(side: Side, pair: Pair) -> Text {
  "The link between {name(side, :word(pair.everyday))} and {name(side, :word(pair.respectful))}"
}

table label(detail: Detail) -> Str {
  :presence                       => "removed on one side"
  :order                          => "order"
  :title                          => "title"
  :spelling                       => "spelling"
  :meaning                        => "meaning"
  :register                       => "use"
  :note                           => "note"
  :lesson                         => "lesson"
  :counterpart(_)                 => "counterpart"
  :samoan or :reading or :uses(_) => "Samoan"
  :english                        => "English"
  :verdict or :comment(_)         => "request"
}

fn value(side: Side, item: Item, detail: Detail) -> Text {
  match item {
    :course => side.lessons.map(each => each.title).join(", ")
    :lesson(id) =>
      syllabus.lesson(side.lessons, id)?.title else panic("this side has no such lesson")
    :word(id) => word_value(side, side.entries[id], detail)
    :sentence(id) => sentence_value(side, side.sentences[id], detail)
  }
}

fn word_value(side: Side, entry: Entry, detail: Detail) -> Text {
  match detail {
    :spelling => "“{entry.spelling}”"
    :meaning => entry.meaning
    :register => entry.register.label
    :lesson => syllabus.lesson_name(side.lessons, entry.lesson)
    :counterpart(other) => {
      is_linked = side.counterparts(entry.id).has(other)
      "{if is_linked { "Linked" } else { "Not linked" }} to {name(side, :word(other))}"
    }
    else => if entry.note == "" { "No note" } else { entry.note }
  }
}

fn sentence_value(side: Side, sentence: Sentence, detail: Detail) -> Text {
  match detail {
    :english => sentence.translation
    :lesson => syllabus.lesson_name(side.lessons, sentence.lesson)
    :verdict => verdict(sentence.verdict())
    else => {
      meanings = sentence.words.map(each => each.entry.map(id => side.entries[id].meaning) else "?")
      "“{sentence.text()}” ({meanings.join(" · ")})"
    }
  }
}

fn verdict(given: Verdict?) -> Text {
  match given {
    some(:approval(speaker)) => "{speaker}’s approval"
    some(:request(request)) => "{request.speaker}’s request: {request.text}"
    none => "No review"
  }
}

fn change(before: Side, after: Side, item: Item) -> Line {
  details = item.details().filter(detail => differs(before, after, item, detail))
  changes = details.filter(detail => detail != :samoan).map(detail => {
    "{label(detail)}: {value(before, item, detail)} → {value(after, item, detail)}"
  })

  if item is :sentence(id) and details.has(:samoan) {
    (was, now) = (before.sentences[id], after.sentences[id])
    compared = compare(was.words, now.words)
    meanings = compared.relinks.map(each => new_meaning(before, after, each))
    return Line {
      was: if was.text() == now.text() { [] } else { compared.was },
      now: compared.now,
      text: (meanings + changes).map(each => " · {each}").join(""),
    }
  }

  Line { text: "{name(before, item)} · {changes.join(" · ")}" }
}

fn new_meaning(before: Side, after: Side, relink: Relink) -> Text {
  was = relink.was.map(id => before.entries[id].meaning)
  match (was, relink.now.map(id => after.entries[id].meaning)) {
    (some(earlier), some(now)) => "“{relink.text}” now means {now}, in place of {earlier}"
    (none, some(now)) => "“{relink.text}” now means {now}"
    (some(earlier), none) => "“{relink.text}” no longer means {earlier}"
    (none, none) => "“{relink.text}” has no meaning yet"
  }
}

// A lesson's number and a word's meaning are shown with other details, but aren't part of them.
fn differs(before: Side, after: Side, item: Item, detail: Detail) -> Bool {
  match (item, detail) {
    (:course, _) => true
    (:word(id), :note) => before.entries[id].note != after.entries[id].note
    (:word(id), :lesson) => before.entries[id].lesson != after.entries[id].lesson
    (:sentence(id), :lesson) => before.sentences[id].lesson != after.sentences[id].lesson
    (:sentence(id), :samoan) => before.sentences[id].words != after.sentences[id].words
    else => value(before, item, detail) != value(after, item, detail)
  }
}

fn review(before: Side, after: Side, id: SentenceId) -> Text {
  line = "{name(after, :sentence(id))} · {verdict(after.sentences[id].verdict())}"
  if before.sentences.get(id) is some(was) and was.verdict() is not none {
    "{line} · in place of {verdict(was.verdict())}"
  } else {
    line
  }
}

fn loss(sides: Sides, lost: Loss) -> Text {
  place = if lost.party == :mine { "in this book" } else { "in the copy" }
  "{name(sides.of(lost.party), :sentence(lost.sentence))} {place} · {verdict(lost.verdict)}"
}

// What both sides did, which for a sentence may be that two speakers approved it.
pub fn agreement(sides: Sides, item: Item) -> Text {
  if not sides.mine.has(item) and not sides.theirs.has(item) {
    return match item {
      :word(_) => "A word that was removed"
      :sentence(_) => "A sentence that was deleted"
      else => "A lesson that was removed"
    }
  }

  line = either_name(sides, item)
  :sentence(id) = item else return line
  theirs = sides.theirs.sentences.get(id) else return line
  if theirs.review is :approved(speaker) {
    "{line} · approved in the copy by {speaker}"
  } else {
    line
  }
}

pub fn clash_title(sides: Sides, clash: Clash) -> Text {
  "{either_name(sides, clash.item)} · {label(clash.detail)}"
}

// One side's version of what clashes.
pub fn version(sides: Sides, party: Party, clash: Clash) -> Text {
  (side, item) = (sides.of(party), clash.item)
  if clash.detail != :presence { return value(side, item, clash.detail) }
  if not side.has(item) { return "Removed" }
  users = sides.new_users(party, item).map(user => name(side, user))
  kept = "Kept: {name_and_details(side, item)}"
  if users.is_empty() { kept } else { "{kept} · now used by {users.join(", ")}" }
}

pub fn left_out(sides: Sides, omission: LeftOut) -> Text {
  (item, detail, theirs) = (omission.item, omission.detail, sides.theirs)
  what = match detail {
    :presence => "Their addition of {name(theirs, item)}"
    :counterpart(other) =>
      "Their link between {name(theirs, item)} and {name(theirs, :word(other))}"
    :spelling => "Their correction of {name(sides.mine, item)} to {value(theirs, item, detail)}"
    else => "Their change of {name(sides.mine, item)} to {value(theirs, item, detail)}"
  }

  why = match omission.refusal {
    :already_listed(_, _) => ", since it repeats an entry. {omission.refusal.message()}"
    :still_paired => ", since it has a counterpart here."
    else => ". {omission.refusal.message()}"
  }

  "{what} is left out{why}"
}

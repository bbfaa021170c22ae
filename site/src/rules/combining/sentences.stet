// Combines two sides' sentences, once their lessons and word lists have been.
import ../entry { LessonId, WordList }
import ../past { Item }
import ../sentence { Sentence, SentenceId }
import ../syllabus
import ../word { Word }
import ./losses { note_unseen_news }
import ./notes { LeftOut, Notes }
import ./reach { Reach }
import ./reviews { combined_review }
import ./samoan { combined_samoan }
import ./side { Side }
import ./sides { Clash, Sides }

pub type Sentences = Map<SentenceId, Sentence>

// Sentences that both sides added can only be told to be the same once each side's words have
// reached them, so this gives those of the copy the ids of mine.
pub fn combine_sentences(edit sides: Sides, edit combined: Side, edit notes: Notes) {
  claim identical(sides.mine, old sides.mine)
  claim are_approvals_seen(sides, combined.sentences, combined.entries)

  mine = reached(sides.mine, combined)
  var theirs = reached(sides.theirs, combined)
  twins = find_twins(sides, mine, theirs, combined)
  if not twins.is_empty() {
    ids = Map.of(sides.theirs.past.trails.keys(), item => (item, twins.get(item) else item.id()))
    sides.theirs = sides.theirs.renumbered(ids)
    theirs = reached(sides.theirs, combined)
  }

  var kept = Sentences()
  for id in Set.of(mine.keys() + theirs.keys()) {
    if sides.keeps(:sentence(id), edit notes.clashes) {
      own = mine.get(id) else theirs[id]
      kept[id] = combined_text(sides, own, theirs.get(id) else own, combined, edit notes.clashes)
    }
  }

  for id in repeats(sides, kept, theirs, combined) {
    kept.swap_remove(id)
    notes.left_out.push(LeftOut {
      item: :sentence(id),
      detail: :presence,
      refusal: :already_written,
    })
  }

  combined.sentences = reviewed(sides, kept, combined, edit notes)
}

pub spec fn are_approvals_seen(sides: Sides, sentences: Sentences, entries: WordList) -> Bool {
  every _, now in sentences {
    if now.is_approved() { reviews.was_seen(sides, now, now.review, entries) }
  }
}

fn reached(side: Side, combined: Side) -> Sentences {
  reach = Reach(side, combined.entries)
  Map.of(
    side.sentences.values(),
    each => (each.id, Sentence { ..each, words: reach.apply(each.words) }),
  )
}

// A new sentence can't be added if another has all of this.
type Wording = (Text, Text, LessonId?)

fn wording(sentence: Sentence, combined: Side) -> Wording {
  (sentence.text(), sentence.translation, syllabus.lesson(combined.lessons, sentence.lesson)?.id)
}

// The sentences that a side has never had.
fn unknown_to(side: Side, sentences: Sentences) -> List<Sentence> {
  sentences.values().filter(each => not side.past.trails.has(:sentence(each.id)))
}

fn find_twins(sides: Sides, mine: Sentences, theirs: Sentences, combined: Side) -> Map<Item, Int> {
  var added = Map.of(unknown_to(sides.theirs, mine), each => (wording(each, combined), each.id))
  var twins = Map<Item, Int>()
  for each in unknown_to(sides.mine, theirs) {
    if added.swap_remove(wording(each, combined)) is some(twin) {
      twins[:sentence(each.id)] = Int(twin)
    }
  }

  twins
}

// The copy's additions that this book has already. One that it has twice itself was meant to be.
fn repeats(sides: Sides, kept: Sentences, theirs: Sentences, combined: Side) -> List<SentenceId> {
  added = unknown_to(sides.mine, kept)
  if added.is_empty() { return [] }
  var copies = Map<Wording, Int>()
  for _, each in theirs { copies.increment(wording(each, combined)) }
  own = kept.values().filter(each => sides.mine.sentences.has(each.id))
  written = Set.of(own.map(each => wording(each, combined)))
  added
    .filter(each => written.has(wording(each, combined)) and copies[wording(each, combined)] == 1)
    .map(each => each.id)
}

fn combined_text(
  sides: Sides,
  mine: Sentence,
  theirs: Sentence,
  combined: Side,
  edit clashes: Set<Clash>,
) -> Sentence {
  item = Item.sentence(mine.id)
  Sentence {
    id: mine.id,
    words: combined_samoan(sides, item, mine.words, theirs.words, combined.entries, edit clashes),
    translation: sides.merged(item, :english, mine.translation, theirs.translation, edit clashes),
    lesson: sides.lesson_for(item, mine.lesson, theirs.lesson, combined, edit clashes),
  }
}

fn reviewed(sides: Sides, kept: Sentences, combined: Side, edit notes: Notes) -> Sentences {
  claim are_approvals_seen(sides, result, combined.entries)

  var sentences = Sentences()
  for id, now in kept {
    review = combined_review(sides, now, combined, edit notes)
    sentences[id] = Sentence { ..now, review }
  }

  note_unseen_news(sides, sentences, edit notes)
  sentences
}

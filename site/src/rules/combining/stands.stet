// Where a sentence stands on each side, which is all that its combined review goes by.
import ../entry { WordList }
import ../sentence { Request, Sentence, Verdict }
import ./side { Side }
import ./sides { Party, Sides }

// A sentence as one side has it, beside what it becomes in the combined book.
pub data Stand {
  party: Party,
  side: read Side,
  seen: read Sentence,
  combined: read Side,
  now: read Sentence,
  // Whether the other side has yet to hear that its verdict was given, or has ended.
  is_new: Bool,
  new_comments: List<Request>,  // Even those whose request has ended.
  has_text: Bool,  // The same text, links and English, which is what a request is about.
  has_form: Bool,  // That, and each word's spelling and lesson, which is what's approved.
}

pub fn Stand.of(sides: Sides, party: Party, now: Sentence, combined: Side) -> Stand? {
  side = sides.of(party)
  seen = try side.sentences.get(now.id)
  Stand {
    party,
    side,
    seen,
    combined,
    now,
    is_new: sides.is_new(party, :sentence(now.id), :verdict),
    new_comments: sides.new_comments(party, seen),
    has_text: has_text(seen, now),
    has_form: has_form(seen, side.entries, now, combined.entries),
  }
}

pub fn Stand.has_new_comment(self) -> Bool { not @new_comments.is_empty() }

// Whether this side has the sentence as such a verdict needs it.
pub fn Stand.fits(self, verdict: Verdict) -> Bool {
  if verdict is :approval(_) { @has_form } else { @has_text }
}

// A side stands alone if it added the sentence, or kept one that the other deleted.
pub type Stands = alone(Stand) | both(mine: Stand, theirs: Stand)

pub fn Stands.of(sides: Sides, now: Sentence, combined: Side) -> Stands {
  match (Stand.of(sides, :mine, now, combined), Stand.of(sides, :theirs, now, combined)) {
    (some(mine), some(theirs)) => :both(mine, theirs)
    (some(only), none) | (none, some(only)) => :alone(only)
    (none, none) => panic("neither side has the sentence")
  }
}

pub fn Stands.list(self) -> List<Stand> {
  match self {
    :alone(only) => [only]
    :both(mine, theirs) => [mine, theirs]
  }
}

pub fn has_text(seen: Sentence, now: Sentence) -> Bool {
  seen.words == now.words and seen.translation == now.translation
}

pub fn has_form(seen: Sentence, before: WordList, now: Sentence, after: WordList) -> Bool {
  has_text(seen, now) and now.words.all(each => {
    id = each.entry else return true
    before.get(id) is some(was)
      and after.get(id) is some(entry)
      and (was.spelling, was.lesson) == (entry.spelling, entry.lesson)
  })
}

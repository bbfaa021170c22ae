// Combines what speakers have said about a sentence on each side.
import ../book
import ../entry { WordList }
import ../sentence { Reason, Request, Review, Sentence, Verdict }
import ../spelling
import ../word { Word }
import ./notes { Notes }
import ./side { Side }
import ./sides { Party, Sides }

// An approval or a request that won't hold, with the sentence as that side has it.
pub data Lapse { party: Party, seen: Sentence, verdict: Verdict }

// One side's sentence, and how it compares with the combined one.
pub data Stand {
  party: Party,
  sentence: Sentence,
  // Whether the other side has yet to hear that its verdict was given, or has ended.
  is_new: Bool,
  new_comments: List<Request>,  // Even those whose request has ended.
  has_text: Bool,  // The same text, links and English, which is what a request is about.
  has_form: Bool,  // That, and each word's spelling and lesson, which is what's approved.
}

pub fn Stand.of(sides: Sides, party: Party, now: Sentence, combined: WordList) -> Stand? {
  seen = try sides.of(party).sentences.get(now.id)
  Stand {
    party,
    sentence: seen,
    is_new: sides.is_new(party, :sentence(now.id), :verdict),
    new_comments: sides.new_comments(party, seen),
    has_text: has_text(seen, now),
    has_form: has_form(seen, sides.of(party).entries, now, combined),
  }
}

pub fn has_text(seen: Sentence, now: Sentence) -> Bool {
  seen.words == now.words and seen.translation == now.translation
}

pub fn has_form(seen: Sentence, before: WordList, now: Sentence, after: WordList) -> Bool {
  has_text(seen, now) and now.words.all(each => {
    id = each.entry else return true
    before.get(id) is some(was)
      and after.get(id) is some(entry)
      and (was.spelling, was.lesson) == (entry.spelling, entry.lesson)
  })
}

fn Stand.has_new_comment(self) -> Bool { not @new_comments.is_empty() }

// Whether this side has the sentence as such a verdict needs it.
fn Stand.fits(self, verdict: Verdict) -> Bool {
  if verdict is :approval(_) { @has_form } else { @has_text }
}

// Whether the combined sentence has this side's own verdict, or they both have none. Then this side
// has to know of each approval that didn't hold, since the reasons may go back to it.
pub fn Stand.has_verdict_of(self, now: Sentence) -> Bool {
  if @sentence.verdict() != now.verdict() { return false }
  if now.verdict() is some(verdict) { return @fits(verdict) }
  now.reasons().all(reason => reason is not :lapsed(_) or @sentence.reasons().has(reason))
}

// A verdict that the other side has ended stays ended, unless what ended it isn't taken. A comment
// always is.
fn Stand.holds(self, stands: [Stand]) -> Bool {
  verdict = @sentence.verdict() else return false
  is_ended = stands.any(other => {
    (other.is_new and other.fits(verdict)) or (other.has_new_comment() and verdict is :approval(_))
  })

  @fits(verdict) and (@is_new or not is_ended)
}

// Whether a speaker on one side gave this `review` to the sentence just as it's `now`, with each of
// its words spelled and taught as in `entries`.
pub spec fn was_seen(sides: Sides, now: Sentence, review: Review, entries: WordList) -> Bool {
  is_seen_in(sides.mine, now, review, entries) or is_seen_in(sides.theirs, now, review, entries)
}

spec fn is_seen_in(side: Side, now: Sentence, review: Review, entries: WordList) -> Bool {
  side.sentences.get(now.id) is some(seen)
    and (seen.review, seen.words, seen.translation) == (review, now.words, now.translation)
    and every each in now.words {
      each.entry is none or book.stands_still(each.entry, side.entries, entries)
    }
}

// `now` is the combined sentence, apart from its review.
pub fn combined_review(sides: Sides, now: Sentence, combined: Side, edit notes: Notes) -> Review {
  claim if result is :approved(_) { was_seen(sides, now, result, combined.entries) }

  stands = Party.all.filter_map(party => Stand.of(sides, party, now, combined.entries))
  holding = stands.filter(stand => stand.holds(stands))
  winner = match holding.filter(stand => stand.sentence.needs_a_change()) {
    [mine, theirs] if mine.sentence.request() != theirs.sentence.request() => if sides.winner(
      :sentence(now.id),
      :verdict,
      edit notes.clashes,
    ) == :mine {
      mine
    } else {
      theirs
    }
    [only, ..] => only
    [] => copy holding.first()
  }

  for stand in stands {
    if stand.sentence.verdict() is some(verdict) and has_lapsed(stand, verdict, winner) {
      notes.lapses.push(Lapse { party: stand.party, seen: stand.sentence, verdict })
    }
  }

  if winner is some(approved) and approved.sentence.is_approved() {
    return approved.sentence.review
  }

  request = winner?.sentence.request()
  :waiting(with_request(reasons_for(sides, stands, now, combined), request, stands))
}

// Whether this is a comment that one side has seen, and no longer has.
fn is_answered(reason: Reason, stands: [Stand]) -> Bool {
  :comment(speaker, text) = reason else return false
  stands.any(stand => not stand.sentence.reasons().has(reason))
    and not stands.any(stand => stand.new_comments.has(Request { speaker, text }))
}

// Whether the copy has a new approval that would hold, but gives way to mine.
pub fn is_seconded(sides: Sides, now: Sentence, combined: WordList) -> Bool {
  theirs = Stand.of(sides, :theirs, now, combined) else return false
  now.is_approved()
    and theirs.sentence.is_approved()
    and theirs.is_new
    and theirs.has_form
    and theirs.sentence.review != now.review
}

fn has_lapsed(stand: Stand, verdict: Verdict, winner: Stand?) -> Bool {
  if winner is some(kept) {
    are_approvals = kept.sentence.is_approved() and stand.sentence.is_approved()
    if stand.fits(verdict) and (are_approvals or kept.sentence.verdict() == verdict) {
      return false
    }

    // It was there for the later speaker to see, so it has been answered.
    if kept.is_new and not stand.is_new { return false }
  }

  stand.is_new or stand.party == :mine
}

// The new comments on one side's sentence that the preview has to name, as they won't stand. One
// that comes in along with a change to its sentence is left for Review. `now` is none if it's gone.
pub fn ended_comments(sides: Sides, party: Party, seen: Sentence, now: Sentence?) -> List<Request> {
  sides.new_comments(party, seen).filter(comment => {
    kept = now else return true
    if not kept.comments().has(comment) { return true }
    party == :theirs
      and kept.request() != comment
      and sides.mine.sentences.get(seen.id) is some(own)
      and has_text(own, kept)
  })
}

// What has happened to the sentence on both sides, and in combining them.
fn reasons_for(sides: Sides, stands: [Stand], now: Sentence, combined: Side) -> List<Reason> {
  if stands.filter_map(stand => since_approval(sides, stand, stands, now, combined)) is [only] {
    return only
  }

  var reasons = List<Reason>()
  for stand in stands {
    if not is_outdated(stand, stands) { add_missing(edit reasons, stand.sentence.reasons()) }
  }

  // These would pass for a sentence that has only a word to judge, so no difference may go untold.
  tells_all = reasons.all(reason => reason.is_word_change())
  for stand in stands {
    if stand.has_form or is_outdated(stand, stands) { continue }
    if stand.is_new and stand.sentence.review is :approved(speaker) {
      add_missing(edit reasons, [:lapsed(speaker)])
    }

    (side, seen) = (sides.of(stand.party), stand.sentence)
    add_missing(edit reasons, word_changes(side, seen, now, combined))

    // Otherwise, one that's waiting has its edits among its reasons, and needs none for its links.
    if (tells_all or seen.verdict() is not none)
        and own_change(side, seen, now, combined) is some(reason) {
      add_missing(edit reasons, [reason])
    }
  }

  reasons
}

// An approval that the other side hadn't heard of answers that side's earlier reasons. This is
// what's left to judge, if this side has one, and only corrections and moves set its sentence
// apart.
fn since_approval(
  sides: Sides,
  stand: Stand,
  stands: [Stand],
  now: Sentence,
  combined: Side,
) -> List<Reason>? {
  other = try stands.first_where(each => each.party != stand.party)
  (side, seen) = (sides.of(stand.party), stand.sentence)

  // If both sides have news, this one's may only be the end of an approval that they shared.
  is_latest =
    stand.is_new and (seen.is_approved() or (seen.awaits_only_words() and not other.is_new))
  if not is_latest or other.has_new_comment() or seen.translation != now.translation { return none }
  if seen.corrected(side.entries, combined.entries) != now.words { return none }

  // What followed a change that the speaker missed is unanswered too, even if it was put back.
  (missed, history) = (word_changes(side, seen, now, combined), other.sentence.reasons())
  starts = missed.filter_map(each => history.find_last_where(reason => begins_alike(reason, each)))
  var reasons = seen.reasons()
  add_missing(edit reasons, history[(starts.min() else history.size)..])
  if seen.review is :approved(speaker) and not stand.has_form {
    add_missing(edit reasons, [:lapsed(speaker)])
  }

  add_missing(edit reasons, missed)
  reasons
}

// Whether these are the same move, or corrections of the same spelling.
fn begins_alike(one: Reason, other: Reason) -> Bool {
  one == other or (one.correction() is some(first) and first.was == other.correction()?.was)
}

// Whether the other side's reasons tell the whole story.
fn is_outdated(stand: Stand, stands: [Stand]) -> Bool {
  other = stands.first_where(each => each.party != stand.party) else return false
  if stand.has_new_comment() or not other.has_form { return false }
  if stand.is_new {
    return stand.sentence.verdict() is none and not stand.has_form
  }

  other.is_new or not stand.has_form or stand.party == :theirs
}

fn add_missing(edit reasons: List<Reason>, more: [Reason]) {
  reasons.append(more.filter(reason => not reasons.has(reason)))
}

// How the sentence's words differ from what a speaker on this side would have `seen`.
fn word_changes(side: Side, seen: Sentence, now: Sentence, combined: Side) -> List<Reason> {
  var reasons = List<Reason>()
  for id in Set.of(seen.words.filter_map(each => each.entry).filter(it => now.uses(it))) {
    (was, entry) = (side.entries[id], combined.entries[id])
    if entry.spelling != was.spelling and seen.words == now.words {
      reasons.push(:recapitalized(was.spelling, entry.spelling))
    } else if entry.spelling != was.spelling {
      reasons.push(:respelled(was.spelling, entry.spelling))
    }

    if entry.lesson != was.lesson {
      reasons.push(:moved(entry.spelling, combined.lesson(entry.lesson)?.title))
    }
  }

  reasons
}

// How the sentence itself differs.
fn own_change(side: Side, seen: Sentence, now: Sentence, combined: Side) -> Reason? {
  if seen.translation != now.translation or is_rewritten(side, seen, now, combined) {
    return :edited(seen.text(), seen.translation)
  }

  :relinked(try relinked(seen.words, now.words))
}

// Whether the text differs by more than its corrections. They can leave a capital behind, so that
// only counts if it has ended a request, which would otherwise have no reason to follow it.
fn is_rewritten(side: Side, seen: Sentence, now: Sentence, combined: Side) -> Bool {
  corrected = word.written(seen.corrected(side.entries, combined.entries))
  if seen.needs_a_change() {
    corrected != now.text()
  } else {
    not spelling.same(corrected, now.text())
  }
}

// The first word that has another link.
fn relinked(was: [Word], now: [Word]) -> Text? {
  for at, each in now {
    if not (was.get(at) is some(earlier) and earlier.entry == each.entry) { return each.text }
  }

  none
}

// A request is the last reason that's about the sentence itself, so any other comment goes earlier.
// If there's nothing to put it before, it stands, unless it has been answered.
fn with_request(take reasons: List<Reason>, request: Request?, stands: [Stand]) -> List<Reason> {
  if request is some(wanted) {
    if sentence.request_in(reasons) == wanted { return reasons }
    comment = Reason.comment(wanted.speaker, wanted.text)
    return reasons.filter(reason => reason != comment) + [comment]
  }

  last = reasons.find_last_where(
    reason => not reason.is_indirect() and reason is not :comment(_, _)
  ) else return reasons.filter(reason => not is_answered(reason, stands))
  later = reasons[last..]
  reasons[..last]
    + later.filter(reason => reason is :comment(_, _))
    + later.filter(reason => reason is not :comment(_, _))
}

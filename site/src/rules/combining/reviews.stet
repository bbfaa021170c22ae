// Picks the verdict that a sentence has in the combined book. If that isn't an approval,
// reasons.stet says why it waits, and losses.stet finds the verdicts that gave way.
import ../book
import ../entry { WordList }
import ../sentence { Review, Sentence }
import ./losses { note_ended_verdicts }
import ./notes { Notes }
import ./reasons { combined_reasons }
import ./side { Side }
import ./sides { Clash, Sides }
import ./stands { Stand, Stands }

// `now` is the combined sentence, apart from its review.
pub fn combined_review(sides: Sides, now: Sentence, combined: Side, edit notes: Notes) -> Review {
  claim if result is :approved(_) { was_seen(sides, now, result, combined.entries) }

  stands = Stands.of(sides, now, combined)
  winner = pick(sides, stands, edit notes.clashes)
  note_ended_verdicts(stands, winner, edit notes)
  if winner is some(approver) and approver.seen.is_approved() { return approver.seen.review }
  :waiting(combined_reasons(stands, winner?.seen.request()))
}

// Whether a speaker on one side gave this `review` to the sentence just as it's `now`, with each of
// its words spelled and taught as in `entries`.
pub spec fn was_seen(sides: Sides, now: Sentence, review: Review, entries: WordList) -> Bool {
  is_seen_in(sides.mine, now, review, entries) or is_seen_in(sides.theirs, now, review, entries)
}

spec fn is_seen_in(side: Side, now: Sentence, review: Review, entries: WordList) -> Bool {
  side.sentences.get(now.id) is some(seen)
    and (seen.review, seen.words, seen.translation) == (review, now.words, now.translation)
    and every each in now.words {
      each.entry is none or book.stands_still(each.entry, side.entries, entries)
    }
}

// The side whose verdict holds, if either's does.
fn pick(sides: Sides, stands: Stands, edit clashes: Set<Clash>) -> Stand? {
  match stands {
    :alone(only) => if holds(only, against: none) { only } else { none }
    :both(mine, theirs) => match (holds(mine, against: theirs), holds(theirs, against: mine)) {
      (true, true) => stronger(sides, mine, theirs, edit clashes)
      (true, false) => mine
      (false, true) => theirs
      (false, false) => none
    }
  }
}

// A verdict has to fit the combined sentence. An old one that the other side has ended stays ended,
// unless what ended it isn't taken. A comment always is.
fn holds(stand: Stand, against: read Stand?) -> Bool {
  verdict = stand.seen.verdict() else return false
  is_ended = against is some(other)
    and ((other.is_new and other.fits(verdict))
      or (other.has_new_comment() and verdict is :approval(_)))
  stand.fits(verdict) and (stand.is_new or not is_ended)
}

// A request beats an approval, and two different requests may clash. Otherwise mine stays.
fn stronger(sides: Sides, mine: Stand, theirs: Stand, edit clashes: Set<Clash>) -> Stand {
  is_theirs = match (mine.seen.request(), theirs.seen.request()) {
    (none, some(_)) => true
    (some(one), some(other)) if one != other =>
      sides.winner(:sentence(mine.seen.id), :verdict, edit clashes) == :theirs
    else => false
  }

  if is_theirs { theirs } else { mine }
}

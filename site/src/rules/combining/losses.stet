// Finds the approvals and requests that won't hold, and that the preview has to name.
import ../sentence { Request, Sentence, SentenceId, Verdict }
import ./notes { Loss, Notes }
import ./sides { Party, Sides }
import ./stands { Stand, Stands, has_text }

// For a sentence that's kept. `winner` is the side whose verdict holds, if either's does.
pub fn note_ended_verdicts(stands: Stands, winner: Stand?, edit notes: Notes) {
  for stand in stands.list() {
    if stand.seen.verdict() is some(verdict) and is_lost(stand, verdict, winner) {
      note(edit notes, stand.party, stand.seen, verdict)
    }
  }
}

fn is_lost(stand: Stand, verdict: Verdict, winner: Stand?) -> Bool {
  if winner is some(kept) {
    // It holds itself, or one that says as much does.
    are_approvals = kept.seen.is_approved() and stand.seen.is_approved()
    if stand.fits(verdict) and (are_approvals or kept.seen.verdict() == verdict) { return false }

    // It was there for the later speaker to see, so it has been answered.
    if kept.is_new and not stand.is_new { return false }
  }

  // An old verdict in the copy is one that this book has too, or has already ended.
  stand.is_new or stand.party == :mine
}

// For what's new on either side, once the `kept` sentences have their reviews. A verdict goes with
// a sentence that isn't kept, and a comment may be left with nowhere to be seen.
pub fn note_unseen_news(sides: Sides, kept: Map<SentenceId, Sentence>, edit notes: Notes) {
  for party in Party.all {
    for id, seen in sides.of(party).sentences {
      if not kept.has(id)
          and seen.verdict() is some(verdict)
          and sides.is_new(party, :sentence(id), :verdict) {
        note(edit notes, party, seen, verdict)
      }

      for comment in sides.new_comments(party, seen) {
        if not (kept.get(id) is some(now) and is_in_sight(sides, party, comment, now)) {
          note(edit notes, party, seen, :request(comment))
        }
      }
    }
  }
}

// Whether a new comment needs no naming. It has to stay among the sentence's reasons. One of theirs
// also has to stand as its request, or come in with a change to it, which brings it to Review.
fn is_in_sight(sides: Sides, party: Party, comment: Request, now: Sentence) -> Bool {
  if not now.comments().has(comment) { return false }
  if party == :mine or now.request() == comment { return true }
  not (sides.mine.sentences.get(now.id) is some(own) and has_text(own, now))
}

fn note(edit notes: Notes, party: Party, seen: Sentence, verdict: Verdict) {
  notes.losses.add(Loss { party, sentence: seen.id, verdict })
}

// Works out the combined book's past, so that what's settled here stays settled.
import ../entry { EntryId }
import ../past { Detail, Item, Past, Trail, Version }
import ../sentence { Sentence, SentenceId }
import ../syllabus
import ./notes { Notes }
import ./side { Side, link }
import ./sides { Clash, Party, Sides }
import ./stands { Stand }

// `version` stands for what was decided in combining them. `agreed` gains the items that both sides
// had changed in the same way, or approved.
pub fn combined_past(
  sides: Sides,
  combined: Side,
  notes: Notes,
  version: Version,
  edit agreed: Set<Item>,
) -> Past {
  claim every each in sides.theirs.past.versions { result.versions.has(each) }

  var past = Past { versions: sides.mine.past.versions.union(sides.theirs.past.versions) }
  past.versions.add(version)
  for item in Set.of(sides.mine.past.trails.keys() + sides.theirs.past.trails.keys()) {
    trails = Party.all.filter_map(party => sides.of(party).past.trails.get(item))
    var trail = Trail { names: Set.of(trails.flat_map(each => each.names)).keys() }
    for detail in details_of(item, trails, sides.theirs, combined) {
      source = source_of(sides, combined, notes.clashes, item, detail)
      trail.mark(detail, match source {
        :side(party) => sides.of(party).versions(item, detail)
        :both => sides.mine.versions(item, detail) + sides.theirs.versions(item, detail)
        :here => [version]
      })

      if source == :both and is_work(item, detail, combined) { agreed.add(item) }
    }

    past.trails[item] = trail
  }

  for id, now in combined.sentences {
    if is_seconded(sides, now, combined) { agreed.add(:sentence(id)) }
  }

  past
}

// Whether the copy has a new approval that would hold, but gives way to mine.
fn is_seconded(sides: Sides, now: Sentence, combined: Side) -> Bool {
  theirs = Stand.of(sides, :theirs, now, combined) else return false
  now.is_approved()
    and theirs.seen.is_approved()
    and theirs.is_new
    and theirs.has_form
    and theirs.seen.review != now.review
}

// Of an item that's gone, only that is remembered.
fn details_of(item: Item, trails: [Trail], theirs: Side, combined: Side) -> List<Detail> {
  var details = [Detail.presence].list()
  if not combined.has(item) { return details }
  details.append(item.details())
  if item is :sentence(id) {
    details.extend([:reading, :verdict])
    details.append(combined.sentences[id].comments().map(each => Detail.comment(each)))
    for each in combined.sentences[id].words {
      if each.entry is some(linked) { details.push(:uses(linked)) }
    }
  }

  // A link of theirs that has no mark needs one if it has been left out.
  :word(id) = item else return details
  links = trails.flat_map(trail => trail.marks.keys())
    + theirs.counterparts(id).map(other => Detail.counterpart(other))
  details + links.filter(each => each is :counterpart(other) and combined.entries.has(other))
}

// Whether it was someone's own doing, and not something that followed from that.
fn is_work(item: Item, detail: Detail, combined: Side) -> Bool {
  match (item, detail) {
    (:sentence(id), :verdict) => combined.sentences[id].verdict() is not none
    else => detail is not :reading | :uses(_) | :comment(_)
  }
}

// Whose versions a detail's mark takes.
type Source = side(Party) | both | here

fn source_of(
  sides: Sides,
  combined: Side,
  clashes: Set<Clash>,
  item: Item,
  detail: Detail,
) -> Source {
  mine = agrees(sides, :mine, combined, clashes, item, detail)
  theirs = agrees(sides, :theirs, combined, clashes, item, detail)
  match (mine, theirs) {
    (some(true), some(true)) if not sides.is_new(:theirs, item, detail) => :side(:mine)
    (some(true), some(true)) => if sides.is_new(:mine, item, detail) {
      :both
    } else {
      :side(:theirs)
    }
    (some(true), none) => :side(:mine)
    (none, some(true)) => :side(:theirs)
    (some(true), _) => overruling(sides, :mine, clashes, item, detail)
    (_, some(true)) => overruling(sides, :theirs, clashes, item, detail)
    else => :here
  }
}

// The side that's overruled has to find the other's value new, or it would never give way. That
// isn't needed if they only differ because one had removed the item's lesson.
fn overruling(
  sides: Sides,
  party: Party,
  clashes: Set<Clash>,
  item: Item,
  detail: Detail,
) -> Source {
  is_by_removal = detail == :lesson
    and sides.is_untouched(item, detail)
    and not clashes.has(Clash { item, detail })
  if is_by_removal or sides.is_new(party, item, detail) { :side(party) } else { :here }
}

// Whether a side has the combined book's value for a detail. This is none if it has no value at
// all.
fn agrees(
  sides: Sides,
  party: Party,
  combined: Side,
  clashes: Set<Clash>,
  item: Item,
  detail: Detail,
) -> Bool? {
  side = sides.of(party)
  if detail == :presence {
    return if side.past.trails.has(item) { side.has(item) == combined.has(item) } else { none }
  }

  match item {
    :course => syllabus.is_same_order(side.lessons, combined.lessons)
    :lesson(id) => (try syllabus.lesson(side.lessons, id)) == syllabus.lesson(combined.lessons, id)
    :word(id) => word_agrees(side, combined, id, detail)
    // The word list may have changed either side's Samoan since, so only a pick tells them apart.
    :sentence(id) if detail == :samoan and side.sentences.has(id) => {
      clash = Clash { item, detail }
      not clashes.has(clash) or sides.picks.has(clash) == (party == :theirs)
    }
    :sentence(id) => sentence_agrees(sides, party, combined, id, detail)
  }
}

fn word_agrees(side: Side, combined: Side, id: EntryId, detail: Detail) -> Bool? {
  (own, now) = (try side.entries.get(id), combined.entries[id])
  match detail {
    :spelling => own.spelling == now.spelling
    :meaning => own.meaning == now.meaning
    :register => own.register == now.register
    :note => own.note == now.note
    :lesson => own.lesson == now.lesson
    :counterpart(other) if side.entries.has(other) =>
      side.links.has(link(id, other)) == combined.links.has(link(id, other))
    else => none
  }
}

fn sentence_agrees(
  sides: Sides,
  party: Party,
  combined: Side,
  id: SentenceId,
  detail: Detail,
) -> Bool? {
  (own, now) = (try sides.of(party).sentences.get(id), combined.sentences[id])
  match detail {
    :reading => own.words == now.words
    :uses(entry) => own.uses(entry)
    :english => own.translation == now.translation
    :lesson => own.lesson == now.lesson
    :verdict => verdict_agrees(try Stand.of(sides, party, now, combined))
    :comment(comment)
      if own.comments().has(comment)
        and not sides.of(party).versions(:sentence(id), detail).is_empty() => true
    else => none
  }
}

// Whether the combined sentence has this side's own verdict, or they both have none. Then this side
// has to know of each approval that didn't hold, since the reasons may go back to it.
fn verdict_agrees(stand: Stand) -> Bool {
  (seen, now) = (stand.seen, stand.now)
  if seen.verdict() != now.verdict() { return false }
  if now.verdict() is some(verdict) { return stand.fits(verdict) }
  now.reasons().all(reason => reason is not :lapsed(_) or seen.reasons().has(reason))
}

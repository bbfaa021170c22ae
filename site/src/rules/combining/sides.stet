// Two books under the same ids, and which of them has its way where they differ.
import ../entry { LessonId }
import ../past { Detail, Item }
import ../sentence { Request, Sentence }
import ../syllabus
import ./side { Side }

pub table Party | label: Str {
  mine          | "Mine"
  theirs        | "Theirs"
}

pub fn Party.other(self) -> Party {
  if self == :mine { :theirs } else { :mine }
}

// A detail that someone has to pick a side for. A clash over `:presence` is over a removal.
pub data Clash { item: Item, detail: Detail }

pub data Sides {
  mine: Side,
  theirs: Side,
  // The clashes for which theirs is picked.
  picks: Set<Clash>,
}

pub fn Sides.of(self, party: Party) -> read Side {
  if party == :mine { @mine } else { @theirs }
}

// Whether the other side has yet to hear of this side's value for a detail.
pub fn Sides.is_new(self, party: Party, item: Item, detail: Detail) -> Bool {
  versions = @of(party).versions(item, detail)
  not versions.is_empty() and not versions.any(each => @of(party.other()).past.versions.has(each))
}

// The comments on this side's sentence that the other has yet to see. For one that an earlier page
// saved, all that's known is whether anything has been said since.
pub fn Sides.new_comments(self, party: Party, seen: Sentence) -> List<Request> {
  item = Item.sentence(seen.id)
  seen.comments().filter(comment => {
    is_marked = not @of(party).versions(item, :comment(comment)).is_empty()
    @is_new(party, item, if is_marked { :comment(comment) } else { :verdict })
      and not (@of(party.other()).sentences.get(seen.id) is some(other)
        and other.comments().has(comment))
  })
}

// Whether neither side has touched a detail since they last had the same value for it.
pub fn Sides.is_untouched(self, item: Item, detail: Detail) -> Bool {
  (mine, theirs) = (@mine.versions(item, detail), @theirs.versions(item, detail))
  mine == theirs or mine.any(each => theirs.has(each))
}

// The side that has changed a detail, if just one has.
pub fn Sides.changer(self, item: Item, detail: Detail) -> Party? {
  match (@is_new(:mine, item, detail), @is_new(:theirs, item, detail)) {
    (true, false) => :mine
    (false, true) => :theirs
    else => none
  }
}

pub fn Sides.ask(self, clash: Clash, edit clashes: Set<Clash>) -> Party {
  clashes.add(clash)
  if @picks.has(clash) { :theirs } else { :mine }
}

// For a detail that differs. If it's new on neither side, they settled a clash in opposite ways.
pub fn Sides.winner(self, item: Item, detail: Detail, edit clashes: Set<Clash>) -> Party {
  @changer(item, detail) else @ask(Clash { item, detail }, edit clashes)
}

pub fn Sides.merged<T: Equal + Copy>(
  self,
  item: Item,
  detail: Detail,
  mine: T,
  theirs: T,
  edit clashes: Set<Clash>,
) -> T {
  if mine == theirs or @winner(item, detail, edit clashes) == :mine { mine } else { theirs }
}

// Whether an item that at least one side has stays in the book.
pub fn Sides.keeps(self, item: Item, edit clashes: Set<Clash>) -> Bool {
  if @mine.has(item) and @theirs.has(item) { return true }
  holder = if @mine.has(item) { Party.mine } else { Party.theirs }
  if not @of(holder.other()).past.trails.has(item) { return true }

  changer = @changer(item, :presence)
  if changer == holder { return true }
  if changer is not none and not @has_worked_on(holder, item) { return false }
  @ask(Clash { item, detail: :presence }, edit clashes) == holder
}

fn Sides.has_worked_on(self, party: Party, item: Item) -> Bool {
  item.details().any(detail => @is_new(party, item, detail))
    or not @new_users(party, item).is_empty()
}

// The words and sentences that began to use an item on this side, unknown to the other.
pub fn Sides.new_users(self, party: Party, item: Item) -> List<Item> {
  side = @of(party)
  var users = List<Item>()
  match item {
    :lesson(lesson) => {
      for id, entry in side.entries {
        if entry.lesson == lesson { users.push(:word(id)) }
      }

      for id, sentence in side.sentences {
        if sentence.lesson == lesson { users.push(:sentence(id)) }
      }

      users.retain(user => @is_new(party, user, :lesson))
    }
    :word(word) => {
      for other in side.counterparts(word) {
        if @is_new(party, item, :counterpart(other)) { users.push(:word(other)) }
      }

      for id, sentence in side.sentences {
        if sentence.uses(word) and @is_new(party, :sentence(id), :uses(word)) {
          users.push(:sentence(id))
        }
      }
    }
    :course | :sentence(_) => {}
  }

  users
}

// The lesson for a word or a sentence, of those that the `combined` book has.
pub fn Sides.lesson_for(
  self,
  item: Item,
  mine: LessonId?,
  theirs: LessonId?,
  combined: Side,
  edit clashes: Set<Clash>,
) -> LessonId? {
  my_kept = syllabus.lesson(combined.lessons, mine)?.id
  their_kept = syllabus.lesson(combined.lessons, theirs)?.id
  if my_kept != mine { return their_kept }
  if their_kept != theirs { return mine }

  // One side removed the lesson, which has been kept after all.
  if mine is none and @is_untouched(item, :lesson) { return theirs }
  if theirs is none and @is_untouched(item, :lesson) { return mine }
  @merged(item, :lesson, mine, theirs, edit clashes)
}

// Combines two sides' lessons.
import ../entry { Lesson, LessonId }
import ../past { Item }
import ../syllabus
import ./notes { Notes }
import ./side { Side }
import ./sides { Clash, Sides }

pub fn combine_lessons(sides: Sides, edit combined: Side, edit notes: Notes) {
  var titles = Map<LessonId, Text>()
  for lesson in sides.mine.lessons + sides.theirs.lessons {
    item = Item.lesson(lesson.id)
    if titles.has(lesson.id) or not sides.keeps(item, edit notes.clashes) { continue }
    theirs = syllabus.lesson(sides.theirs.lessons, lesson.id) else lesson
    titles[lesson.id] = sides.merged(item, :title, lesson.title, theirs.title, edit notes.clashes)
  }

  mine = sides.mine.lessons.map(each => each.id).filter(id => titles.has(id))
  theirs = sides.theirs.lessons.map(each => each.id).filter(id => titles.has(id))
  order = in_order(sides, mine, theirs, edit notes.clashes)
  combined.lessons = order.map(id => Lesson { id, title: titles[id] })
}

// The lessons that both sides have are put in order first. Each of the others goes just before the
// one of those that follows it on its own side, or else last.
fn in_order(
  sides: Sides,
  mine: [LessonId],
  theirs: [LessonId],
  edit clashes: Set<Clash>,
) -> List<LessonId> {
  shared = sides.merged(
    :course,
    :order,
    mine.filter(id => theirs.has(id)),
    theirs.filter(id => mine.has(id)),
    edit clashes,
  )

  var places = List.filled_by(shared.size, at => Place { id: shared[at], at, kind: :shared })
  has_clashed = clashes.has(Clash { item: :course, detail: :order })
  places.append(places_among(shared, mine, sides.theirs, has_clashed))
  places.append(places_among(shared, theirs, sides.mine, has_clashed))
  places.sorted_by(place => (place.at, Int(place.kind))).map(place => place.id)
}

// Lessons that have the same place come in this order. One that's kept had been removed on one
// side.
type Kind = kept | added | shared

data Place { id: LessonId, at: Int, kind: Kind }

fn places_among(
  shared: [LessonId],
  own: [LessonId],
  other: Side,
  has_clashed: Bool,
) -> List<Place> {
  is_overruled = has_clashed and own.filter(id => shared.has(id)) != shared
  var places = List<Place>()
  for from, id in own {
    if shared.has(id) { continue }
    followers = own[from..].filter_map(each => shared.find(each))
    at = followers.first() else shared.size
    if other.past.trails.has(:lesson(id)) {
      places.push(Place { id, at, kind: :kept })
    } else {
      // A new lesson only has a place of its own while the same lessons would follow it.
      start = shared.size - followers.size
      is_placed = not is_overruled and followers.all(each => each >= start)
      places.push(Place { id, at: if is_placed { start } else { shared.size }, kind: :added })
    }
  }

  places
}

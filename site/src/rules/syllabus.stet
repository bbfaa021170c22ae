// Looking up lessons in their order, for a book or for one side of combining two.
import ./entry { Lesson, LessonId }

pub fn lesson(lessons: [Lesson], id: LessonId?) -> Lesson? {
  lessons.first_where(each => id == each.id)
}

// Lessons are numbered from 1, in the order that they're taught.
pub fn number(lessons: [Lesson], id: LessonId?) -> Int? {
  1 + (try lessons.find_where(each => id == each.id))
}

pub fn lesson_name(lessons: [Lesson], id: LessonId?) -> Text {
  place = number(lessons, id) else return "Not in a lesson"
  "{place}. {lessons[place - 1].title}"
}

// The order of the lessons that `others` has too.
pub fn shared_order(lessons: [Lesson], others: [Lesson]) -> List<LessonId> {
  lessons.filter_map(each => lesson(others, each.id)?.id)
}

// Whether the lessons that both have are in the same order.
pub fn is_same_order(one: [Lesson], other: [Lesson]) -> Bool {
  shared_order(one, other) == shared_order(other, one)
}

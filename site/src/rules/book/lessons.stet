part of book

pub fn Book.lesson_number(self, id: LessonId?) -> Int? {
  claim if result is some(number) {
    1 <= number <= @lessons.size and id == @lessons[number - 1].id
  }

  claim (result is none) == every lesson in @lessons { id != lesson.id }

  syllabus.number(@lessons, id)
}

pub fn Book.lesson(self, id: LessonId?) -> Lesson? { syllabus.lesson(@lessons, id) }

// A word or a sentence may be left out of every lesson, but can't go in one that has been removed.
fn Book.check_lesson(self, id: LessonId?) {
  if id is not none and @lesson_number(id) is none { fail Refusal.gone }
}

pub fn Book.add_lesson(edit self, title: Str) -> LessonId {
  claim if succeeds { is_lesson_added(title, old self, self) }

  lesson = Lesson { id: LessonId(@unused_id()), title: required(title, :no_title) }
  @next_id += 1
  @lessons.push(lesson)
  lesson.id
}

pub spec fn is_lesson_added(title: Str, before: Book, after: Book) -> Bool {
  only_lessons_differ(before, after)
    and after.lessons.last() is some(added)
    and after.lessons == before.lessons + [added]
    and added.title == unicode.trim(title)
}

// So no sentence changes, and no approval ends.
pub spec fn only_lessons_differ(before: Book, after: Book) -> Bool {
  identical(after.entries, before.entries)
    and identical(after.sentences, before.sentences)
    and after.pairs == before.pairs
}

pub fn Book.rename_lesson(edit self, id: LessonId, title: Str) {
  claim if succeeds { is_renamed(id, title, old self, self) }

  number = @lesson_number(id) else fail Refusal.gone
  @lessons[number - 1].title = required(title, :no_title)
}

pub spec fn is_renamed(id: LessonId, title: Str, before: Book, after: Book) -> Bool {
  only_lessons_differ(before, after)
    and after.lessons.size == before.lessons.size
    and every at, was in before.lessons {
      after.lessons[at].id == was.id
        and after.lessons[at].title
          == if was.id == id { unicode.trim(title) } else { was.title[..] }
    }
}

// Its words and sentences go with it.
fn Book.put_last(edit self, id: LessonId) {
  claim only_lessons_differ(old self, self) and is_permutation(@lessons, old @lessons)
  claim if succeeds {
    any at, moved in old @lessons {
      moved.id == id and @lessons == (old @lessons).without(at) + [moved]
    }
  }

  from = @lesson_number(id) else fail Refusal.gone
  lesson = @lessons.remove(from - 1)
  @lessons.push(lesson)
}

// Any lessons that `order` leaves out, such as one that another tab has just added, come first.
pub fn Book.order_lessons(edit self, order: [LessonId]) {
  claim if succeeds { is_ordered(order, old self, self) }

  for id in order { @put_last(id) }
}

pub spec fn is_ordered(order: [LessonId], before: Book, after: Book) -> Bool {
  only_lessons_differ(before, after)
    and is_permutation(after.lessons, before.lessons)
    and if order.all_distinct(each => each) { ends_with(after.lessons, order) }
}

spec fn ends_with(lessons: [Lesson], ids: [LessonId]) -> Bool {
  ids.size <= lessons.size
    and every at, id in ids { lessons[lessons.size - ids.size + at].id == id }
}

// The lesson's words and sentences stay in the book, in no lesson. That counts as moving the words.
pub fn Book.remove_lesson(edit self, id: LessonId) {
  claim if succeeds { is_lesson_removed(id, old self, self) }

  @check_lesson(id)
  words = @entries.values().filter(each => each.lesson == id)
  for at, taught in words {
    invariant keeps_approvals_honest(old self, self) and keeps_requests(old self, self)
    invariant @lessons == old @lessons and @pairs == old @pairs
    invariant every key, _ in @entries { (old @entries).has(key) }
    invariant every key, _ in @sentences { (old @sentences).has(key) }
    invariant every key, was in old @entries {
      @entries.get(key)
        == if words[..at].any(each => each.id == key) { Entry { ..was, lesson: none } } else { was }
    }

    invariant every key, was in old @sentences {
      @sentences.get(key) is some(now)
        and now == Sentence { ..was, review: now.review }
        and (now == was or uses_lesson(id, was, old @entries))
    }

    @move_entry(taught.id, none)
  }

  for _, edit sentence in @sentences {
    if sentence.lesson == id { sentence.lesson = none }
  }

  @lessons.retain(lesson => lesson.id != id)
}

pub spec fn is_lesson_removed(id: LessonId, before: Book, after: Book) -> Bool {
  after.lessons == before.lessons.filter(lesson => lesson.id != id)
    and after.pairs == before.pairs
    and (every key, was in before.entries {
      after.entries.get(key) == if was.lesson == id { Entry { ..was, lesson: none } } else { was }
    })
    and every key, was in before.sentences {
      after.sentences.get(key) is some(now)
        and now == Sentence {
          ..was,
          lesson: if was.lesson == id { none } else { was.lesson },
          review: now.review,
        }
        and if uses_lesson(id, was, before.entries) {
          not now.is_approved()
        } else {
          now.review == was.review
        }
    }
}

spec fn uses_lesson(id: LessonId, sentence: Sentence, entries: WordList) -> Bool {
  any key, each in entries { each.lesson == id and sentence.uses(key) }
}

part of book

// Lessons are numbered from 1, in the order that they're taught.
pub fn Book.lesson_number(self, id: LessonId?) -> Int? {
  claim if result is some(number) {
    1 <= number <= @lessons.size and id == @lessons[number - 1].id
  }

  claim (result is none) == every lesson in @lessons { id != lesson.id }

  1 + (try @lessons.find_where(lesson => id == lesson.id))
}

pub fn Book.lesson(self, id: LessonId?) -> Lesson? {
  @lessons.first_where(lesson => id == lesson.id)
}

// A word or a sentence may be left out of every lesson, but can't go in one that has been removed.
fn Book.check_lesson(self, id: LessonId?) {
  if id is not none and @lesson_number(id) is none { fail Refusal.gone }
}

pub fn Book.add_lesson(edit self, title: Str) -> LessonId {
  lesson = Lesson { id: LessonId(@next_id), title: required(title, :no_title) }
  @next_id += 1
  @lessons.push(lesson)
  lesson.id
}

pub fn Book.rename_lesson(edit self, id: LessonId, title: Str) {
  number = @lesson_number(id) else fail Refusal.gone
  @lessons[number - 1].title = required(title, :no_title)
}

// Puts a lesson just before another, or last. Its words and sentences go with it.
pub fn Book.move_lesson(edit self, id: LessonId, before: LessonId?) {
  @check_lesson(before)
  from = @lesson_number(id) else fail Refusal.gone
  if before == id { return }
  lesson = @lessons.remove(from - 1)
  @lessons.insert(@lessons.find_where(each => before == each.id) else @lessons.size, lesson)
}

// The lesson's words and sentences stay in the book, in no lesson. That counts as moving the words.
pub fn Book.remove_lesson(edit self, id: LessonId) {
  @check_lesson(id)
  for taught in @entries.values().filter(each => each.lesson == id) {
    invariant keeps_approvals_honest(old self, self)
    invariant every kept, _ in old @entries { @entries.has(kept) }

    @move_entry(taught.id, none)
  }

  for _, edit sentence in @sentences {
    if sentence.lesson == id { sentence.lesson = none }
  }

  @lessons.retain(lesson => lesson.id != id)
}

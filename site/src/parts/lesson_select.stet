import ../rules/entry { LessonId }
import ../store

// Chooses one of the lessons, or none.
pub view LessonSelect(lesson: LessonId?, on.choose: LessonId?, ...select) {
  live number = store.book.lesson_number(lesson) else 0

  <select value={@number} on.change={on.choose(store.book.lessons.get(value - 1)?.id)} ...>
    <option value="0">"Not in a lesson"</option>
    for at, each in store.book.lessons key each.id {
      <option value="{at + 1}">"{at + 1}. {each.title}"</option>
    }
  </select>
}

// The lesson that a LessonSelect shows, which is the one that its form has to preview and save.
pub fn shown(picked: LessonId?) -> LessonId? { store.book.lesson(picked)?.id }

// Says why a form no longer shows the lesson that was picked.
pub view RemovalNotice(picked: LessonId?) {
  if shown(picked) != picked {
    <p class="alert warning" role="alert">"The lesson that was picked has been removed."</p>
  }
}

import ../rules/entry { LessonId }
import ../store

// Chooses one of the lessons, or none.
pub view LessonSelect(lesson: LessonId?, on.choose: LessonId?, ...select) {
  live number = store.book.lesson_number(lesson) else 0

  <select value={@number} on.change={on.choose(store.book.lessons.get(value - 1)?.id)} ...>
    <option value="0">"Not in a lesson"</option>
    for at, each in store.book.lessons key each.id {
      <option value="{at + 1}">"{at + 1}. {each.title}"</option>
    }
  </select>
}

// The forms that add and change the entries of the word list.
import ../parts/lesson_select { LessonSelect }
import ../rules/entry { Entry, LessonId }
import ./change_dialog { ChangeDialog }

pub view MoveEntry(moved: Entry, to: LessonId?) {
  var lesson = to

  <ChangeDialog
    title="Move “{moved.spelling}” ({moved.meaning})"
    change={:move_entry(moved.id, @lesson)}
    accept="Move it"
    done="Moved “{moved.spelling}”."
    unaffected="No sentence uses this word."
  >
    <label>"Teach it in" <LessonSelect lesson={@lesson} on.choose={@lesson = value}/></label>
  </ChangeDialog>
}

// The forms that add, rename, reorder and remove lessons.
import router
import extra/sortable { Sortable }
import ../rules/entry { Lesson }
import ../store
import ./change_dialog { ChangeDialog }

pub view AddLesson() {
  var title = ""

  <ChangeDialog
    title="Add a lesson"
    change={:add_lesson(@title)}
    accept="Add it"
    done="Lesson added."
  >
    <label>"Title" <input autocomplete="off" value={edit @title}/></label>
  </ChangeDialog>
}

pub view RenameLesson(renamed: Lesson) {
  var title = renamed.title

  <ChangeDialog
    title="Rename the lesson"
    change={:rename_lesson(renamed.id, @title)}
    accept="Save"
    done="Lesson renamed."
  >
    <label>"Title" <input autocomplete="off" value={edit @title}/></label>
  </ChangeDialog>
}

pub view OrderLessons() {
  var order = store.book.lessons

  <ChangeDialog
    title="Reorder the lessons"
    change={:order_lessons(@order.map(lesson => lesson.id))}
    accept="Save this order"
    done="Lessons reordered."
    unaffected="No sentence begins or ceases to use an untaught word."
  >
    <p class="muted">"Drag a lesson to its place. Its words and sentences go with it."</p>
    <Sortable
      class="lesson-order"
      items={@order}
      id={lesson => lesson.id}
      name={lesson => lesson.title}
      label="Lessons"
      on.move={value.apply(edit @order, lesson => lesson.id)}
    >
      view row(lesson) {
        <span>"{1 + (@order.find(lesson) else 0)}. {lesson.title}"</span>
      }
    </Sortable>
  </ChangeDialog>
}

pub view RemoveLesson(removed: Lesson) {
  <ChangeDialog
    title="Remove “{removed.title}”?"
    change={:remove_lesson(removed.id)}
    accept="Remove it"
    done="Removed “{removed.title}”."
    is_destructive={true}
    on.saved={router.replace("/")}
  >
    <p>"Its words and sentences stay in the book, in no lesson."</p>
  </ChangeDialog>
}

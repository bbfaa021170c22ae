// Which form is open. There's at most one, in a dialog over the screen.
import router
import widgets/dialog
import ../rules/book { NewEntry }
import ../rules/entry { EntryId, LessonId }
import ../rules/sentence { SentenceId }
import ../store
import ./entry_forms { AddEntry, DescribeEntry, MoveEntry, RemoveEntry, Respell }
import ./lesson_forms { AddLesson, OrderLessons, RemoveLesson, RenameLesson }
import ./sentence_forms { AddSentence, AskForChange, EditSentence, SentenceDraft }

pub type Form =
  | add_lesson
  | rename_lesson(id: LessonId)
  | order_lessons
  | remove_lesson(id: LessonId)
  | add_entry(start: NewEntry)
  | describe_entry(id: EntryId)
  | respell(id: EntryId)
  | move_entry(id: EntryId, to: LessonId?)
  | remove_entry(id: EntryId)
  | add_sentence(start: SentenceDraft)
  | edit_sentence(id: SentenceId)
  | ask_for_change(id: SentenceId, speaker: Text)

var current: Form? = none

pub fn open(take form: Form) { @current = form }

pub fn close() { @current = none }

task close_on_leaving {
  restart on router.segments()

  close()
}

pub view OpenForm() {
  shown = @current else return
  entries = store.book.entries
  sentences = store.book.sentences

  match shown {
    :add_lesson => <AddLesson/>
    :rename_lesson(id) if store.book.lesson(id) is some(lesson) => <RenameLesson
      key={id}
      renamed={lesson}
    />
    :order_lessons => <OrderLessons key={store.book.lessons.size}/>
    :remove_lesson(id) if store.book.lesson(id) is some(lesson) => <RemoveLesson removed={lesson}/>
    :add_entry(start) => <AddEntry start={start}/>
    :describe_entry(id) if entries.has(id) => <DescribeEntry key={id} described={entries[id]}/>
    :respell(id) if entries.has(id) => <Respell key={id} corrected={entries[id]}/>
    :move_entry(id, to) if entries.has(id) => <MoveEntry moved={entries[id]} to={to}/>
    :remove_entry(id) if entries.has(id) => <RemoveEntry removed={entries[id]}/>
    :add_sentence(start) => <AddSentence start={start}/>
    :edit_sentence(id) if sentences.has(id) => <EditSentence key={id} edited={sentences[id]}/>
    :ask_for_change(id, speaker) if sentences.has(id) => <AskForChange
      key={id}
      sentence={sentences[id]}
      speaker={speaker}
    />
    else => <Gone/>
  }
}

// Takes the place of a form whose subject has been removed, as from another tab.
view Gone() {
  <dialog.Dialog aria-label="Removed" on.close={close()}>
    <p>"That is no longer in the book."</p>
    <button on.click={close()}>"Close"</button>
  </dialog.Dialog>
}

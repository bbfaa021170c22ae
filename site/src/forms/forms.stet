// Which form is open. There's at most one, in a dialog over the screen.
import router
import widgets/dialog
import ../rules/book { NewEntry }
import ../rules/entry { EntryId, LessonId }
import ../store
import ./entry_forms { AddEntry, MoveEntry }

pub type Form = add_entry(start: NewEntry) | move_entry(id: EntryId, to: LessonId?)

var current: Form? = none

pub fn open(take form: Form) { @current = form }

pub fn close() { @current = none }

task close_on_leaving {
  restart on router.segments()

  close()
}

pub view OpenForm() {
  shown = @current else return

  match shown {
    :add_entry(start) => <AddEntry start={start}/>
    :move_entry(id, to) if store.book.entries.get(id) is some(entry) => <MoveEntry
      moved={entry}
      to={to}
    />
    else => <Gone/>
  }
}

// Takes the place of a form whose subject has been removed, as from another tab.
view Gone() {
  <dialog.Dialog aria-label="Removed" on.close={close()}>
    <p>"That is no longer in the book."</p>
    <button on.click={close()}>"Close"</button>
  </dialog.Dialog>
}

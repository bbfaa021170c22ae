// The dialog that every form is in. It shows what the form's change would do as that's being typed,
// and saves nothing until it's submitted.
import widgets/dialog
import ../parts/labels { Message }
import ../rules/change { Change, changed }
import ../rules/meanwhile
import ../store
import ./effects { Effects }
import ./forms
import ./outcome { outcome_of }

// `unaffected` is what it says when the change would touch no sentence. `done` announces the
// change.
pub view ChangeDialog(
  title: Str,
  change: Change,
  accept: Str,
  done: Str,
  unaffected: Str = "",
  shows_effects: Bool = true,
  is_destructive: Bool = false,
  on.saved,
  children: view(),
) {
  var has_tried = false
  var seen = store.book  // What the form was filled in from.
  live after = outcome_of(() => changed(store.book, change))

  fn submit() {
    @has_tried = true
    store.save(@seen, change, done) catch _ { return }
    on.saved()
    forms.close()
  }

  // A stray click outside doesn't close this kind of dialog, so it can't lose what was typed.
  <dialog.AlertDialog class="change" aria-label={title} on.close={forms.close()}>
    <form tabindex="-1" on.submit={submit()}>
      <h2><Message text={title}/></h2>
      children()
      match @after {
        _ if meanwhile.would_overwrite(change, @seen, store.book) => <ChangedMeanwhile
          text="This has been changed since you opened the form. Cancel to see how, or go on and replace that change."
          on.insist={@seen = store.book}
        />
        _ if meanwhile.translates_unseen(change, @seen, store.book) => <ChangedMeanwhile
          text="The Samoan has been changed since you opened the form, and will stay as it is now. Check that your English still fits."
          on.insist={@seen = store.book}
        />
        :allowed(after) => if shows_effects and after != store.book {
          <Effects after={after} unaffected={unaffected}/>
        }
        :refused(message) => if @has_tried {
          <p class="alert danger" role="alert"><span><Message text={message}/></span></p>
        }
      }
      <footer>
        <button type="button" on.click={forms.close()}>"Cancel"</button>
        <button class={if is_destructive { "danger" } else { "primary" }}>
          {accept}
        </button>
      </footer>
    </form>
  </dialog.AlertDialog>
}

// Stops a form whose subject was changed while it was open, until the person insists.
view ChangedMeanwhile(text: Str, on.insist) {
  <div class="alert warning row" role="alert">
    "{text} "
    <button type="button" on.click={on.insist()}>"Go on with mine"</button>
  </div>
}

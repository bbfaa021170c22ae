// A word book for the volunteers who build a Samoan course. The rules are in rules/, the book that
// this browser keeps is in store.stet, and each address has its file in screens/.
import calls { CallError }
import icons { Icon }
import router
import widgets/dialog
import widgets/toasts
import widgets/tooltips
import ./forms/forms { OpenForm }
import ./parts/storage_notice { StorageNotice }
import ./screens/backup
import ./screens/course
import ./screens/lesson
import ./screens/review
import ./screens/sentences
import ./screens/word
import ./screens/words
import ./store

// README.md's rules 6 and 8 are about changes, so no screen may go around them by writing a book to
// storage itself. Review saves only the speaker's name.
claim never uses Storage.set except [
  store.save,
  store.step_back,
  store.redo_change,
  store.replace_book,
  store.book_file,
  store.bring_in,
  review.remember_speaker,
]

pub view Layout(children: view()) {
  <div class="shell side">
    <header>
      <a class="brand" href="/">
        <img src="/flower.svg" alt="" width="36" height="36"/>
        <span>"Word Book" <small>"Samoan course"</small></span>
      </a>
      <Navigation/>
      <History/>
    </header>
    <main class="flow"><StorageNotice/>children()</main>
    <OpenForm/>
    <dialog.ConfirmDialog/>
    <toasts.ToastList/>
    <tooltips.Tooltips/>
  </div>
}

view Navigation() {
  live section = router.segments().first() else ""
  live waiting =
    store.book.sentences.count((_, each) => not each.is_approved() and not each.needs_a_change())

  <nav>
    <a href="/" aria-current={if @section is "" | "lessons" { "page" }}>
      <Icon name={icons.route}/>"Course"
    </a>
    <a href="/words" aria-current={if @section == "words" { "page" }}>
      <Icon name={icons.book_a}/>"Words"
    </a>
    <a href="/sentences" aria-current={if @section == "sentences" { "page" }}>
      <Icon name={icons.message_square_text}/>"Sentences"
    </a>
    <a href="/review" aria-current={if @section == "review" { "page" }}>
      <Icon name={icons.badge_check}/>"Review"
      if @waiting > 0 { <span class="badge warning">"{@waiting}"</span> }
    </a>
    <a href="/backup" aria-current={if @section == "backup" { "page" }}>
      <Icon name={icons.archive}/>"Backup"
    </a>
  </nav>
}

view History() {
  <div class="row history">
    <button
      class="ghost"
      aria-label="Undo"
      disabled={not store.can_undo}
      on.click={store.undo_change()}
    >
      <Icon name={icons.undo_2}/><span class="wide-only">"Undo"</span>
    </button>
    <button
      class="ghost"
      aria-label="Redo"
      disabled={not store.can_redo}
      on.click={store.redo_change()}
    >
      <Icon name={icons.redo_2}/><span class="wide-only">"Redo"</span>
    </button>
  </div>
}

view NotFound(_error: CallError) at else in Layout { <Missing what="page"/> }

pub view Missing(what: Str) {
  <title>"Not found · Word Book"</title>
  <h1>"There’s no such {what}"</h1>
  <p><a href="/">"Back to the course"</a></p>
}

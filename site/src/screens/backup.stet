// Saving the book to a file, putting another in its place, and bringing in a copy.
import icons { Icon }
import ../app { Layout }
import ../forms/bring_in { BringIn }
import ../parts/book_file_card { BookFile, BookFileCard, Notice }
import ../parts/downloads { download }
import ../parts/empty_book_button { EmptyBookButton }
import ../rules/combining { Incoming }
import ../rules/export
import ../rules/sample
import ../store

view Backup() at "/backup" in Layout {
  <title>"Backup · Word Book"</title>
  <header>
    <hgroup>
      <h1>"Backup"</h1>
      <p>"The book is kept in this browser and nowhere else, so download a copy often."</p>
    </hgroup>
  </header>
  <div class="columns">
    <div class="card stack">
      <h2>"Save a copy"</h2>
      <p>"The file has the whole book. Keep it safe, or send it to a fluent speaker to review."</p>
      <div class="row">
        <button class="primary" on.click={download(store.book_file(), "json")}>
          <Icon name={icons.download}/>"Download the book"
        </button>
        <button on.click={download(export.word_list(store.book), "csv")}>
          "Word list as a spreadsheet"
        </button>
      </div>
    </div>
    <OpenCard/>
    <BringInCard/>
  </div>
  if not store.is_unreadable and store.set_aside is some(text) {
    <div class="card stack">
      <h2>"A book that couldn’t be read"</h2>
      <p>"It was set aside when another took its place. Someone may be able to mend it."</p>
      <div class="row">
        <button on.click={download(text, "txt")}>"Download what was saved"</button>
      </div>
    </div>
  }
  <div class="card stack">
    <h2>"Start again"</h2>
    <p>"Begin your own course from nothing, or bring back the sample to practice on."</p>
    <div class="row">
      <EmptyBookButton/>
      <button on.click={await store.replace_book(sample.course(), "Bring back the sample course?")}>
        "Bring back the sample"
      </button>
    </div>
  </div>
}

view OpenCard() {
  var notice: Notice? = none

  <BookFileCard
    title="Open a copy"
    about="It takes the place of the book that’s here, so work that isn’t in the file is lost."
    notice={edit @notice}
    on.open={await store.replace_book(value.book, "Open “{value.name}”?")}
  >
    <Icon name={icons.folder_open}/>"Open a file"
  </BookFileCard>
}

view BringInCard() {
  var notice: Notice? = none
  var chosen: (Text, Incoming)? = none

  fn choose(file: BookFile) {
    combining.check_file(store.book, file.book) catch refusal {
      is_problem = refusal != :nothing_new
      advice = if is_problem { " Nothing was changed, and you can still open it." } else { "" }
      text = "“{file.name}” wasn’t brought in. {refusal.message()}{advice}"
      @notice = Notice { text, is_problem }
      return
    }

    versions = (store.new_version(), store.new_version())
    @chosen = (file.name, Incoming { file: file.book, versions })
  }

  <BookFileCard
    title="Combine two copies"
    about="The work in a copy that has come back is added to yours. You see a preview first."
    notice={edit @notice}
    on.open={choose(value)}
  >
    <Icon name={icons.merge}/>"Bring in a copy"
  </BookFileCard>
  if @chosen is some((name, incoming)) {
    <BringIn key={incoming.versions.0} name={name} start={incoming} on.close={@chosen = none}/>
  }
}

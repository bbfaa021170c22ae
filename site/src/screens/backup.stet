// Saving the book to a file, putting another in its place, and bringing in a copy.
import browser
import icons { Icon }
import time
import uploads
import ../app { Layout }
import ../forms/bring_in { BringIn }
import ../rules/book { Book }
import ../rules/combining { Incoming }
import ../rules/export
import ../rules/sample
import ../store

view Backup() at "/backup" in Layout {
  var problem = ""

  action open_file(file: File) {
    skip if running

    @problem = ""
    text = await Files.read_text(file)
    opened = export.from_file(text else "") else {
      @problem = not_a_book(file)
      return
    }

    await store.replace_book(opened, "Open “{Files.name(file)}”?")
  }

  <title>"Backup · Word Book"</title>
  <header>
    <hgroup>
      <h1>"Backup"</h1>
      <p>"The book is kept in this browser and nowhere else, so download a copy often."</p>
    </hgroup>
  </header>
  <div class="columns">
    <div class="card stack">
      <h2>"Save a copy"</h2>
      <p>"The file has the whole book. Keep it safe, or send it to a fluent speaker to review."</p>
      <div class="row">
        <button class="primary" on.click={download(store.book_file(), "json")}>
          <Icon name={icons.download}/>"Download the book"
        </button>
        <button on.click={download(export.word_list(store.book), "csv")}>
          "Word list as a spreadsheet"
        </button>
      </div>
    </div>
    <uploads.DropZone
      class="card stack"
      on.files={if value.first() is some(file) { open_file(file) }}
    >
      <h2>"Open a copy"</h2>
      <p>"It takes the place of the book that’s here, so work that isn’t in the file is lost."</p>
      if @problem != "" { <p class="alert danger" role="alert">{@problem}</p> }
      <div class="row">
        <uploads.FileButton
          accept=".json,application/json"
          multiple={false}
          on.files={if value.first() is some(file) { open_file(file) }}
        >
          <Icon name={icons.folder_open}/>"Open a file"
        </uploads.FileButton>
      </div>
    </uploads.DropZone>
    <BringInCard/>
  </div>
  if not store.is_unreadable and store.set_aside is some(text) {
    <div class="card stack">
      <h2>"A book that couldn’t be read"</h2>
      <p>"It was set aside when another took its place. Someone may be able to mend it."</p>
      <div class="row">
        <button on.click={download(text, "txt")}>"Download what was saved"</button>
      </div>
    </div>
  }
  <div class="card stack">
    <h2>"Start again"</h2>
    <p>"Begin your own course from nothing, or bring back the sample to practice on."</p>
    <div class="row">
      <EmptyBookButton/>
      <button on.click={await store.replace_book(sample.course(), "Bring back the sample course?")}>
        "Bring back the sample"
      </button>
    </div>
  </div>
}

view BringInCard() {
  var notice = ""
  var is_problem = false
  var chosen: (Text, Incoming)? = none

  action choose(file: File) {
    skip if running

    @notice = ""
    text = await Files.read_text(file)
    other = export.from_file(text else "") else {
      (@notice, @is_problem) = (not_a_book(file), true)
      return
    }

    combining.check_file(store.book, other) catch refusal {
      @is_problem = refusal != :nothing_new
      @notice = "“{Files.name(file)}” wasn’t brought in. {refusal.message()}"
      if @is_problem {
        @notice += " Nothing was changed, and you can still open it."
      }

      return
    }

    versions = (store.new_version(), store.new_version())
    @chosen = (Files.name(file), Incoming { file: other, versions })
  }

  <uploads.DropZone class="card stack" on.files={if value.first() is some(file) { choose(file) }}>
    <h2>"Combine two copies"</h2>
    <p>"The work in a copy that has come back is added to yours. You see a preview first."</p>
    if @notice != "" {
      <p class="alert" class.danger={@is_problem} role="alert">{@notice}</p>
    }
    <div class="row">
      <uploads.FileButton
        accept=".json,application/json"
        multiple={false}
        on.files={if value.first() is some(file) { choose(file) }}
      >
        <Icon name={icons.merge}/>"Bring in a copy"
      </uploads.FileButton>
    </div>
  </uploads.DropZone>
  if @chosen is some((name, incoming)) {
    <BringIn key={incoming.versions.0} name={name} start={incoming} on.close={@chosen = none}/>
  }
}

fn not_a_book(file: File) -> Text {
  "“{Files.name(file)}” isn’t a word book, or it has been damaged. Nothing was changed."
}

pub view EmptyBookButton() {
  <button on.click={await store.replace_book(Book(), "Start an empty book?")}>
    "Start an empty book"
  </button>
}

fn download(text: Str, extension: Str) {
  today = time.date(Clock.now() + 1m * Window.utc_offset_minutes())
  Files.download(File([text], "samoan-word-book-{today}.{extension}"))
}

// Says when the book on the screen isn't the one in storage, and offers a way to keep the work.
pub view StorageNotice() {
  if store.has_save_failed {
    <div class="alert danger row" role="alert">
      "This browser couldn’t save your changes. They’ll be lost when you close the page. "
      <button on.click={download(store.book_file(), "json")}>"Download the book now"</button>
    </div>
  }
  if store.is_unreadable {
    <div class="alert danger row" role="alert">
      "The book that’s saved in this browser couldn’t be read, so this is the sample. "
      <button on.click={download(store.saved_text(), "txt")}>"Download what was saved"</button>
    </div>
  }
}

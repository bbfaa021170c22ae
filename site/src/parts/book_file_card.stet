// A card that takes a book's file, whether it's chosen or dropped.
import browser
import uploads
import ../rules/book { Book }
import ../rules/export

pub data BookFile { name: Text, book: Book }

// What a card says of the last file that it was given.
pub data Notice { text: Text, is_problem: Bool = true }

// The children label its button. It takes no other file until `on.open` has finished.
pub view BookFileCard(
  title: Str,
  about: Str,
  edit notice: Notice?,
  on.open: BookFile,
  children: view(),
) {
  action read_first(files: List<File>) {
    skip if running

    file = files.first() else return
    @notice = none
    name = Files.name(file)
    text = await Files.read_text(file)
    opened = export.from_file(text else "") else {
      @notice = Notice {
        text: "“{name}” isn’t a word book, or it has been damaged. Nothing was changed.",
      }

      return
    }

    await on.open(BookFile { name, book: opened })
  }

  <uploads.DropZone class="card stack" on.files={read_first(value)}>
    <h2>{title}</h2>
    <p>{about}</p>
    if @notice is some(shown) {
      <p class="alert" class.danger={shown.is_problem} role="alert">{shown.text}</p>
    }
    <div class="row">
      <uploads.FileButton
        accept=".json,application/json"
        multiple={false}
        on.files={read_first(value)}
      >
        children()
      </uploads.FileButton>
    </div>
  </uploads.DropZone>
}

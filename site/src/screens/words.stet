// The word list, to search, filter and sort.
import fields
import icons { Icon }
import extra/data_table
import ../app { Layout }
import ../forms/forms
import ../parts/labels { RespectfulMark }
import ../rules/book { Book, NewEntry }
import ../rules/entry { Register }
import ../rules/lists
import ../rules/search
import ../rules/spelling
import ../rules/syllabus
import ../store

// The table sorts the first column by `unmarked`, so that ʻai comes among the a's.
data Row {
  id: Int,
  unmarked: Text,
  spelling: Text,
  meaning: Text,
  register: Text,
  counterparts: Text,
  lesson: Text,
  sentences: Int,
}

Row is fields.Fields

fn rows(book: Book, typed: Str) -> List<Row> {
  uses = lists.sentence_counts(book)
  search.entries(book, typed).map(entry => Row {
    id: Int(entry.id),
    unmarked: spelling.loose(entry.spelling),
    spelling: entry.spelling,
    meaning: entry.meaning,
    register: entry.register.label,
    counterparts: book.counterparts(entry.id).map(each => each.spelling).join(", "),
    lesson: syllabus.lesson_name(book.lessons, entry.lesson),
    sentences: uses.get(entry.id) else 0,
  })
}

view Words(edit find: Text = "") at "/words" in Layout {
  live columns = [
    data_table.column("unmarked", "Samoan", also_shows: ["spelling"]),
    data_table.column("meaning", "Meaning"),
    data_table.column("register", "Used as", filter: true),
    data_table.column("counterparts", "Counterparts"),
    data_table.column("lesson", "Lesson", filter: true),
    data_table.column("sentences", "Sentences", numeric: true),
  ]
  live table = data_table.table(rows(store.book, @find), row => "{row.id}", @columns)

  <title>"Words · Word Book"</title>
  <header>
    <hgroup>
      <h1>"Words"</h1>
      <p>"A search overlooks long vowels and glottal stops, so “tama” finds tamā too."</p>
    </hgroup>
    <button
      class="primary"
      on.click={forms.open(:add_entry(NewEntry { spelling: "", meaning: "" }))}
    >
      <Icon name={icons.plus}/>"Add a word"
    </button>
  </header>
  <div class="word-list">
    <div class="row">
      <input
        type="search"
        aria-label="Search words"
        placeholder="Search in Samoan or English"
        value={edit @find}
        on.input={@table.show(@table.shown_query.with_page(1))}
      />
      for column in @columns if column.filter key column.field {
        <data_table.Filter table={@table} field={column.field}/>
      }
    </div>
    <data_table.Table
      table={@table}
      label="Words"
      cards={false}
      empty={
        if search.is_blank(@find) { "There are no words yet." } else { "No word matches that." }
      }
    >
      view cell(row, field) {
        match field {
          "unmarked" => <a class="row-link" href="/words/{row.id}">
            <b lang="sm">{row.spelling}</b>
          </a>
          "register" => <span>
            {row.register} if row.register == Register.respectful.label { <RespectfulMark/> }
          </span>
          "counterparts" => <span lang="sm">{row.counterparts}</span>
          else => "{@table.cell_text(row, field)}"
        }
      }
    </data_table.Table>
    <data_table.Footer table={@table}/>
  </div>
}

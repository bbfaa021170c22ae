// Small pieces that name a word or a lesson in the same way on every screen.
import icons { Icon }
import ../rules/entry { Entry }
import ../rules/readiness { Standing }
import ../store

// Each lesson has a color, which its words carry wherever they appear.
pub fn hue(lesson: Int?) -> Int {
  if lesson is some(number) { (number - 1) % 6 + 1 } else { 0 }
}

pub view LessonNumber(number: Int) {
  <span class="lesson-number tint-{hue(number)}">"{number}"</span>
}

pub view EntryLabel(entry: Entry) {
  <b lang="sm">{entry.spelling}</b>
  " "
  <span class="meaning">{entry.meaning}</span>
  if entry.register == :respectful { <RespectfulMark/> }
}

pub view RespectfulMark() {
  <span class="respectful-mark" role="img" aria-label="respectful" data-tip="Respectful word">
    <Icon name={icons.flower}/>
  </span>
}

pub view ReadyBadge(standing: Standing) {
  if standing.is_ready() {
    <span class="badge success"><Icon name={icons.check}/>"Ready"</span>
  } else {
    <span class="badge warning">"Not ready"</span>
  }
}

pub fn explain(standing: Standing) -> Text {
  if standing.sentences == 0 { return "No sentences yet." }
  if standing.is_ready() {
    return "{standing.sentences.with_noun("approved sentence", "approved sentences")}."
  }

  var troubles = List<Text>()
  if standing.untaught > 0 {
    troubles.push(
      "{standing.untaught.with_noun("sentence uses", "sentences use")} an untaught word."
    )
  }

  if standing.unmatched > 0 {
    troubles.push(
      "{standing.unmatched.with_noun("sentence has", "sentences have")} a word to match."
    )
  }

  if standing.unapproved > 0 {
    troubles.push("{standing.unapproved.with_noun("sentence needs", "sentences need")} approval.")
  }

  troubles.join(" ")
}

pub fn names(entries: [Entry], between: Str) -> Text {
  entries.map(entry => "{entry.spelling} ({entry.meaning})").join(between)
}

pub view EntryLink(entry: Entry) {
  <a class="entry-link" href="/words/{Int(entry.id)}" draggable="false">
    <EntryLabel entry={entry}/>
  </a>
}

pub view EntryChips(entries: [Entry]) {
  <ul class="chips">
    for entry in entries {
      <li class="tint-{hue(store.book.lesson_number(entry.lesson))}"><EntryLink entry={entry}/></li>
    }
  </ul>
}

// Draws a message with its “quoted” parts in bold. Beside a quotation mark, a glottal stop is too
// easy to miss.
pub view Message(text: Str) {
  for at, part in cut_at_quotes(text) key at {
    if at % 2 == 1 { <b class="quoted">{part}</b> } else { {part} }
  }
}

// Every second part is a quoted one, which keeps any quotation marks that it has of its own.
fn cut_at_quotes(text: Str) -> List<Text> {
  var parts = List<Text>(), plain = "", quoted = "", depth = 0
  for sign in text.chars {
    if sign == '“' { depth += 1 }
    if sign == '”' and depth == 1 {
      parts.extend([plain, quoted["“".size..]])
      (plain, quoted, depth) = ("", "", 0)
    } else if depth == 0 {
      plain.push_char(sign)
    } else {
      quoted.push_char(sign)
      if sign == '”' { depth -= 1 }
    }
  }

  parts + [plain + quoted]
}

test "a quotation mark that has no partner is shown as it is" {
  expect cut_at_quotes("a” “e” ““i” o") == ["a” ", "e", " ““i” o"]
}

// Which words of a sentence an edit has left alone. Positions here count single words, not phrases.
import ./entry { EntryId }
import ./matching
import ./spelling { Key }
import ./word { Word }

// A word or a phrase as it was read before the edit, which covers `size` single words.
pub data Reading { size: Int, entry: EntryId? }

pub type Retyping {
  was: List<Word>,
  now: List<Word>,
  readings: Map<Int, Reading>,  // By where each begins in `was`.
  same_start: Int,              // How many words come before the first that changed.
  same_end: Int,                // How many come after the last.
}

// `earlier` is how the sentence was read, and `now` has the single words that it's become.
pub fn Retyping.new(earlier: [Word], now: [Word], known: Set<Key>) -> Retyping {
  var was = List<Word>(), readings = Map<Int, Reading>()
  for each in earlier {
    parts = each.parts()
    if not parts.is_empty() {
      readings[was.size] = Reading { size: parts.size, entry: each.entry }
    }

    was.append(parts)
  }

  old_keys = was.map(each => spelling.key(each.text))
  new_keys = now.map(each => spelling.key(each.text))
  shorter = min(was.size, now.size)
  var same_start = old_keys.common_prefix(new_keys).size
  var same_end = old_keys.common_suffix(new_keys).size
  if was.size != now.size and same_start + same_end > shorter {
    same_start = likeliest_place(was, now, shorter - same_end, same_start, known)
    same_end = shorter - same_start
  }

  Retyping { was, now, readings, same_start, same_end }
}

// Words that are added or taken out beside others like them could be anywhere from `first` to
// `last`. People seldom cut into a phrase, and they tend to add or drop whole sentences or clauses.
fn likeliest_place(was: [Word], now: [Word], first: Int, last: Int, known: Set<Key>) -> Int {
  var inside_phrases = Set<Int>()
  for start in 0..was.size {
    for at in start + 1..matching.end_of_longest_phrase(was, start, known) {
      inside_phrases.add(at)
    }
  }

  longer = if was.size > now.size { was } else { now }
  (difference, dropped) = ((was.size - now.size).abs(), max(0, was.size - now.size))
  var best = (false, 0, first)
  for at in first..=last {
    is_clean = not inside_phrases.has(at) and not inside_phrases.has(at + dropped)
    pauses = pause_before(longer, at) + pause_before(longer, at + difference)
    best = max(best, (is_clean, pauses, at))
  }

  best.2
}

// This is 2 between sentences, 1 at other punctuation, and otherwise 0.
fn pause_before(words: [Word], at: Int) -> Int {
  if at == 0 or at == words.size { return 2 }
  gap = "{words[at - 1].after}{words[at].before}"
  if gap.bytes.any(sign => sign is '.' | '!' | '?') { 2 } else if gap == " " { 0 } else { 1 }
}

// Where these words began before the edit, if it changed neither them nor what's between them.
pub fn Retyping.origin(self, start: Int, end: Int) -> Int? {
  if end > @same_start and start < @now.size - @same_end { return none }
  from = if end <= @same_start { start } else { start + @was.size - @now.size }
  before = word.joined(@was[from..from + end - start])
  if spelling.same(before.text, word.joined(@now[start..end]).text) { from } else { none }
}

// How the word or phrase that begins here was read, if the edit left all of it alone.
pub fn Retyping.kept(self, start: Int) -> Reading? {
  reading = try @readings.get(try @origin(start, start + 1))
  end = start + reading.size
  if end <= @now.size and @origin(start, end) is not none { reading } else { none }
}

// Where the next such word or phrase begins after `start`, or else where the sentence ends.
pub fn Retyping.next_kept(self, start: Int) -> Int {
  for at in start + 1..@now.size {
    if @kept(at) is not none { return at }
  }

  @now.size
}

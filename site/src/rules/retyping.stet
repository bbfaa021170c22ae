// Which words of a sentence an edit has left alone. Positions here count single words, not phrases.
import ./entry { EntryId }
import ./layout { Layout, Run }
import ./matching
import ./spelling { Key, uncapitalized }
import ./word { Word, inner_text }

// A word or a phrase as it was read before the edit, which covers `size` single words.
pub data Reading { size: Int, entry: EntryId? }

pub type Retyping {
  was: List<Word>,
  pub readonly now: List<Word>,
  readings: Map<Int, Reading>,  // By where each begins in `was`.
  same_start: Int,              // How many words come before the first that changed.
  same_end: Int,                // How many come after the last.
}
  claim 0 <= @same_start <= min(@was.size, @now.size)
    and 0 <= @same_end <= min(@was.size, @now.size)
  claim @was.size == @now.size or @same_start + @same_end <= min(@was.size, @now.size)
  claim every at in 0..@same_start { are_alike(@was[at], @now[at]) }
  claim every at in @now.size - @same_end..@now.size {
    are_alike(@was[at + @was.size - @now.size], @now[at])
  }
  claim are_apart(@readings, @was.size)

spec fn are_alike(a: Word, b: Word) -> Bool { uncapitalized(a.text) == uncapitalized(b.text) }

spec fn are_apart(readings: Map<Int, Reading>, size: Int) -> Bool {
  every from, reading in readings {
    0 <= from < from + reading.size <= size
      and every other, _ in readings { not (from < other < from + reading.size) }
  }
}

// `earlier` is how the sentence was read, and `now` has the single words that it's become.
pub fn Retyping.new(earlier: [Word], now: [Word], known: Set<Key>) -> Retyping {
  claim result.is_between(earlier, now)

  (was, readings) = taken_apart(earlier)
  old_keys = was.map(each => spelling.key(each.text))
  new_keys = now.map(each => spelling.key(each.text))
  shorter = min(was.size, now.size)
  var same_start = old_keys.common_prefix(new_keys).size
  var same_end = old_keys.common_suffix(new_keys).size
  if was.size != now.size and same_start + same_end > shorter {
    same_start = likeliest_place(was, now, shorter - same_end, same_start, known)
    same_end = shorter - same_start
  }

  Retyping { was, now, readings, same_start, same_end }
}

// Whether this is an edit of `earlier` into `now` that leaves as many words alone as it can.
pub spec fn Retyping.is_between(self, earlier: [Word], now: [Word]) -> Bool {
  shorter = min(@was.size, @now.size)
  @now == now
    and (any layout: Layout { is_taken_apart(earlier, layout.runs, @was, @readings) })
    and if @same_start + @same_end < shorter {
      not are_alike(@was[@same_start], @now[@same_start])
        and not are_alike(@was[@was.size - @same_end - 1], @now[@now.size - @same_end - 1])
    } else {
      // Either words were only added or taken out, or none has changed.
      @was.size != @now.size or @same_start == shorter
    }
}

fn taken_apart(earlier: [Word]) -> (List<Word>, Map<Int, Reading>) {
  claim any layout: Layout { is_taken_apart(earlier, layout.runs, result.0, result.1) }
  claim are_apart(result.1, result.0.size)

  var was = List<Word>(), readings = Map<Int, Reading>()
  spec var runs = List<Run>()
  for at, each in earlier {
    invariant is_taken_apart(earlier[..at], runs, was, readings) and are_apart(readings, was.size)

    parts = each.parts()
    if not parts.is_empty() {
      readings[was.size] = Reading { size: parts.size, entry: each.entry }
    }

    spec runs = runs + [Run { start: was.size, end: was.size + parts.size }]
    was.append(parts)
  }

  (was, readings)
}

// Whether `singles` has the words of `earlier` in order, with one reading for each word or phrase.
spec fn is_taken_apart(
  earlier: [Word],
  runs: [Run],
  singles: [Word],
  readings: Map<Int, Reading>,
) -> Bool {
  runs.size == earlier.size
    and (runs.last()?.end else 0) == singles.size
    and every at, run in runs {
      run.start == (if at == 0 { 0 } else { runs[at - 1].end })
        and 0 <= run.start <= run.end <= singles.size
        and earlier[at].parts() returns _
        and singles[run.start..run.end] == earlier[at].parts()
        and (run.start == run.end
          or readings.get(run.start)
            == Reading { size: run.end - run.start, entry: earlier[at].entry })
    }
}

// Words that are added or taken out beside others like them could be anywhere from `first` to
// `last`. People seldom cut into a phrase, and they tend to add or drop whole sentences or clauses.
fn likeliest_place(was: [Word], now: [Word], first: Int, last: Int, known: Set<Key>) -> Int {
  require first <= last
  claim first <= result <= last

  var inside_phrases = Set<Int>()
  for start in 0..was.size {
    for at in start + 1..matching.end_of_longest_phrase(was, start, known) {
      inside_phrases.add(at)
    }
  }

  longer = if was.size > now.size { was } else { now }
  (difference, dropped) = ((was.size - now.size).abs(), max(0, was.size - now.size))
  var best = (false, 0, first)
  for at in first..=last {
    is_clean = not inside_phrases.has(at) and not inside_phrases.has(at + dropped)
    pauses = pause_before(longer, at) + pause_before(longer, at + difference)
    best = max(best, (is_clean, pauses, at))
  }

  best.2
}

// This is 2 between sentences, 1 at other punctuation, and otherwise 0.
fn pause_before(words: [Word], at: Int) -> Int {
  if at == 0 or at == words.size { return 2 }
  gap = "{words[at - 1].after}{words[at].before}"
  if gap.bytes.any(sign => sign is '.' | '!' | '?') { 2 } else if gap == " " { 0 } else { 1 }
}

// Where the word at `at` was before the edit, supposing that it isn't a changed one.
spec fn Retyping.earlier_place(self, at: Int) -> Int {
  if at < @same_start { at } else { at + @was.size - @now.size }
}

// Whether these words come before the first changed word or after the last, and have the same
// spaces and signs between them as they had.
pub spec fn Retyping.is_left_alone(self, run: Run) -> Bool {
  from = @earlier_place(run.start)
  0 <= run.start < run.end <= @now.size
    and (run.end <= @same_start or run.start >= @now.size - @same_end)
    and uncapitalized(inner_text(@was[from..from + run.end - run.start]))
      == uncapitalized(inner_text(@now[run.start..run.end]))
}

// The reading that has to be kept for the word or phrase that begins here.
pub spec fn Retyping.reading_at(self, start: Int) -> Reading? {
  reading = @readings.get(@earlier_place(start)) else return none
  if @is_left_alone(Run { start, end: start + reading.size }) { reading } else { none }
}

// Where these words began before the edit, if it changed neither them nor what's between them.
pub fn Retyping.origin(self, start: Int, end: Int) -> Int? {
  require 0 <= start < end <= @now.size
  claim result
    == if @is_left_alone(Run { start, end }) { some(@earlier_place(start)) } else { none }

  if end > @same_start and start < @now.size - @same_end { return none }
  from = if end <= @same_start { start } else { start + @was.size - @now.size }
  before = word.joined(@was[from..from + end - start])
  if spelling.same(before.text, word.joined(@now[start..end]).text) { from } else { none }
}

// How the word or phrase that begins here was read, if the edit left all of it alone.
pub fn Retyping.kept(self, start: Int) -> Reading? {
  require 0 <= start < @now.size
  claim result == @reading_at(start)
  claim if result is some(reading) {
    @is_left_alone(Run { start, end: start + 1 })
      and every at in start + 1..start + reading.size { @reading_at(at) is none }
  }

  reading = try @readings.get(try @origin(start, start + 1))
  end = start + reading.size
  if end <= @now.size and @origin(start, end) is not none { reading } else { none }
}

// Where the next such word or phrase begins after `start`, or else where the sentence ends.
pub fn Retyping.next_kept(self, start: Int) -> Int {
  require 0 <= start < @now.size
  claim start < result <= @now.size
  claim every at in start + 1..result { @reading_at(at) is none }

  for at in start + 1..@now.size {
    if @kept(at) is not none { return at }
  }

  @now.size
}

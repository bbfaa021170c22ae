// For claims: how the words and phrases of a reading lie over a sentence's single words.
import ./letters { code_points }
import ./spelling { Key, uncapitalized }
import ./word { Word, in_full, inner_text, is_joined }

// The single words from `start` up to `end`.
pub spec data Run { start: Int, end: Int }

// There's one run for each word or phrase of a reading.
pub spec data Layout { runs: List<Run> }

// Whether the words and phrases that were `found` are the single words up to `end`, in order.
pub spec fn is_laid_out(found: [Word], singles: [Word], runs: [Run], end: Int) -> Bool {
  runs.size == found.size
    and 0 <= end <= singles.size
    and (runs.last()?.end else 0) == end
    and every at, run in runs {
      run.start == (if at == 0 { 0 } else { runs[at - 1].end })
        and 0 <= run.start < run.end <= end
        and is_joined(found[at], singles[run.start..run.end])
    }
}

// Whether these words, with the spaces and signs between them, have one of the `known` spellings.
pub spec fn is_known(words: [Word], known: Set<Key>) -> Bool {
  opaque

  words.size > 0 and any key in known { code_points(key) == uncapitalized(inner_text(words)) }
}

// Whether this is the longest known phrase that begins where it does, or else a single word.
pub spec fn is_longest(run: Run, singles: [Word], known: Set<Key>) -> Bool {
  0 <= run.start < run.end <= singles.size
    and (run.end == run.start + 1 or is_known(singles[run.start..run.end], known))
    and every end in run.end + 1..=singles.size { not is_known(singles[run.start..end], known) }
}

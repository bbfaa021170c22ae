// What the preview has to tell, beyond how the book will differ. Each step of combining adds to it.
import ../past { Detail, Item }
import ../refusal { Refusal }
import ../sentence { SentenceId, Verdict }
import ./sides { Clash, Party }

pub data Notes {
  clashes: Set<Clash> = Set(),
  left_out: List<LeftOut> = [],
  losses: Set<Loss> = Set(),
}

// A change of theirs that isn't made. It's an addition if its detail is `:presence`.
pub data LeftOut { item: Item, detail: Detail, refusal: Refusal }

// An approval or a request of one side's that won't hold in the combined book.
pub data Loss { party: Party, sentence: SentenceId, verdict: Verdict }

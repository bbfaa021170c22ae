// What the preview has to tell, beyond how the book will differ. Each step of combining adds to it.
import ../past { Detail, Item }
import ../refusal { Refusal }
import ./reviews { Lapse }
import ./sides { Clash }

pub data Notes {
  clashes: Set<Clash> = Set(),
  left_out: List<LeftOut> = [],
  lapses: List<Lapse> = [],
}

// A change of theirs that isn't made. It's an addition if its detail is `:presence`.
pub data LeftOut { item: Item, detail: Detail, refusal: Refusal }

// What a preview has to show, as a value that a view can keep.
import ../rules/refusal { Refusal }

pub type Outcome<T> = allowed(T) | refused(message: Text)

pub fn outcome_of<T>(attempt: fn() -> T fails Refusal) -> Outcome<T> {
  Outcome<T>.allowed(attempt()) catch refusal { Outcome<T>.refused(refusal.message()) }
}

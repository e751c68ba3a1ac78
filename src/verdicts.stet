// What's decided about a link. judging.stet does the deciding.

// A disputed link is on a loop that fails by `miss` picoseconds, with no telling where.
pub type Verdict = accepted | disputed(miss: F64) | faulty

// The smallest miss is kept, so that one wild link can't take all the weight from its rivals.
pub fn Verdict.with_dispute(self, miss: F64) -> Verdict {
  :disputed(if self is :disputed(earlier) { min(earlier, miss) } else { miss })
}

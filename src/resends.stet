// Proves that resending a record never counts or charges it twice. Nothing calls this code.
part of state

// Once a record with an id is confirmed, it gets the same number whenever it comes again, and
// changes nothing. That holds whatever has come between, and whatever the quota is by then.
pub fn resending_changes_nothing(
  edit state: State,
  batch: [Record],
  at: Size,
  between: [Record],
  quotas: (Int, Int, Int),
  now: Moment,
) -> ProofOnly<Bool> fails nothing {
  proved require at < batch.size and batch[at].id is not none
  claim result

  first = state.collect_batch(batch, quotas.0, now)[at]
  _ = state.collect_batch(between, quotas.1, now)
  spec before = state
  again = state.collect(batch[at], quotas.2, now)
  proof_only(
    match first {
      :saved(number) | :resent(number) => again == :resent(number) and identical(state, before)
      :conflict | :over_quota => true
    }
  )
}

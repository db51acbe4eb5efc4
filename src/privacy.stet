// Proves that one source's replies don't depend on what another has sent. Nothing calls this code.
part of state

// Whatever the others have sent so far, a source gets the same replies, and it's left in the same
// position for its next batch.
pub fn replies_ignore_other_sources(
  edit first: State,
  edit second: State,
  source: Label,
  batch: [Record],
  quota: Int,
  times: (Moment, Moment),
) -> ProofOnly<Bool> fails nothing {
  proved require look_alike(first, second, source)
  proved require every record in batch { record.key.source == source }
  claim result

  proof admit_alike(first, second, source, batch, quota)
  prove every size in 0..=batch.size {
    charged_alike(first, second, source, first.admitted(batch[..size], quota))
  } by {
    stay_alike(first, second, source, first.admitted(batch[..size], quota))
  }

  first_replies = first.collect_batch(batch, quota, times.0)
  second_replies = second.collect_batch(batch, quota, times.1)
  proof_only(first_replies == second_replies and look_alike(first, second, source))
}

// What the others send never changes that position.
pub fn other_sources_leave_no_trace(
  edit state: State,
  source: Label,
  batch: [Record],
  quota: Int,
  now: Moment,
) -> ProofOnly<Bool> fails nothing {
  proved require every record in batch { record.key.source != source }
  claim result

  spec before = state
  _ = state.collect_batch(batch, quota, now)
  proof_only(look_alike(before, state, source))
}

// Whether two states agree on a source's charges, counts, ids and records. They may differ in
// everything else.
spec fn look_alike(first: State, second: State, source: Label) -> Bool {
  first.used(source) == second.used(source) and every key: ProfileKey {
    if key.source == source {
      identical(first.counts(key), second.counts(key))
        and (every id: Id? { first.number_of(key, id) == second.number_of(key, id) })
        and every number: Int { first.text_of(key, number) == second.text_of(key, number) }
    }
  }
}

// Whether they still agree once these records have been saved in both.
spec fn charged_alike(first: State, second: State, source: Label, saved: [Record]) -> Bool {
  first.charged(source, saved) == second.charged(source, saved) and every key: ProfileKey {
    if key.source == source {
      identical(first.counts_after(key, saved), second.counts_after(key, saved))
        and (every id: Id? {
          first.number_after(key, id, saved) == second.number_after(key, id, saved)
        })
        and every number: Int {
          first.text_after(key, number, saved) == second.text_after(key, number, saved)
        }
    }
  }
}

proof fn admit_alike(first: State, second: State, source: Label, batch: [Record], quota: Int) {
  require look_alike(first, second, source)
  require every record in batch { record.key.source == source }
  claim every size in 0..=batch.size {
    identical(first.admitted(batch[..size], quota), second.admitted(batch[..size], quota))
  }

  prove every size in 0..=batch.size {
    identical(first.admitted(batch[..size], quota), second.admitted(batch[..size], quota))
  } by {
    if size > 0 {
      stay_alike(first, second, source, first.admitted(batch[..size - 1], quota))
    }
  }
}

proof fn stay_alike(first: State, second: State, source: Label, saved: [Record]) {
  require look_alike(first, second, source)
  claim charged_alike(first, second, source, saved)

  if not saved.is_empty() { stay_alike(first, second, source, saved[..saved.size - 1]) }
}

// Saves the records that arrived together, as far as their source's quota allows.
part of state

// Returns what became of each record.
pub fn State.collect_batch(edit self, batch: [Record], quota: Int, now: Moment) -> List<Outcome> {
  spec saved = (old self).admitted(batch, quota)

  // **Replies.** A record whose id is saved is answered from that. Any other is refused just if it
  // doesn't fit, and otherwise gets the next number.
  claim result.size == batch.size
  claim every i, record in batch {
    (old self).is_reply(result[i], (old self).admitted(batch[..i], quota), record, quota)
  }

  // **Originals.** Each number is new, and is where that same record is saved.
  claim every i, outcome in result {
    if outcome is :saved(n) {
      (old @originals).row((batch[i].key, n)) is none
        and @originals.row((batch[i].key, n))?.text == some(batch[i].original)
    }
  }

  claim keeps_originals(old self, self)

  // **Resends.** Just the saved records leave their ids and their texts.
  claim @has_remembered(old self, saved)

  // No id is saved twice, and one that was already saved keeps its number.
  claim saves_ids_once(batch, result)
  claim keeps_ids(old self, self)

  // Whether it's new or resent, a record is only confirmed with a number that holds its text.
  claim every i, outcome in result { @backs_up(outcome, batch[i]) }

  // **Separate releases.** A profile and its samples only learn from the records that were saved
  // under its labels. A resent or refused record changes nothing.
  claim every key: ProfileKey { @has_counted(old self, key, saved) }
  claim every key: ProfileKey {
    if not saved.any(record => record.key == key) { @is_same_under(key, old self) }
  }

  claim every source: Label {
    @used(source) == (old self).used(source) + (old self).charged(source, saved)
  }

  claim every key: ProfileKey { identical(@counts(key), (old self).counts_after(key, saved)) }
  claim if saved.is_empty() { identical(self, old self) }

  // **Real examples.**
  claim @has_sampled(old self, batch, result)

  var outcomes = List<Outcome>()
  for at, record in batch {
    invariant outcomes.size == at
    invariant every i in 0..at {
      (old self).is_reply(outcomes[i], (old self).admitted(batch[..i], quota), batch[i], quota)
    }

    invariant every i, outcome in outcomes {
      if outcome is :saved(n) {
        (old @originals).row((batch[i].key, n)) is none
          and @originals.row((batch[i].key, n))?.text == some(batch[i].original)
      }
    }

    invariant keeps_originals(old self, self)
    invariant @has_remembered(old self, (old self).admitted(batch[..at], quota))
    invariant saves_ids_once(batch, outcomes)
    invariant keeps_ids(old self, self)
    invariant every i, outcome in outcomes { @backs_up(outcome, batch[i]) }
    invariant every key: ProfileKey {
      @has_counted(old self, key, (old self).admitted(batch[..at], quota))
    }

    invariant every key: ProfileKey {
      if not (old self).admitted(batch[..at], quota).any(each => each.key == key) {
        @is_same_under(key, old self)
      }
    }

    invariant every source: Label {
      @used(source)
        == (old self).used(source)
          + (old self).charged(source, (old self).admitted(batch[..at], quota))
    }

    invariant every key: ProfileKey {
      identical(@counts(key), (old self).counts_after(key, (old self).admitted(batch[..at], quota)))
    }

    invariant if (old self).admitted(batch[..at], quota).is_empty() { identical(self, old self) }
    invariant @has_sampled(old self, batch, outcomes)

    outcomes.push(@collect(record, quota, now))
  }

  outcomes
}

// ## What the claims mean

spec fn State.used(self, source: Label) -> Int { @usage.row(source)?.bytes else 0 }

spec fn State.counts(self, key: ProfileKey) -> Profile {
  (@profiles.row(key.parts()) else Profile(Moment.epoch())).undated()
}

spec fn State.counts_after(self, key: ProfileKey, saved: [Record]) -> Profile {
  last = saved.last() else return @counts(key)
  counts = @counts_after(key, saved[..saved.size - 1])
  if last.key == key { charges.addition(counts, last).counts.undated() } else { counts }
}

// The number that an id has, once these records have been saved.
spec fn State.number_after(self, key: ProfileKey, id: Id?, saved: [Record]) -> Int? {
  last = saved.last() else return @number_of(key, id)
  earlier = saved[..saved.size - 1]
  if has_id(last, key, id) { @next_number(key, earlier) } else { @number_after(key, id, earlier) }
}

spec fn State.text_after(self, key: ProfileKey, number: Int, saved: [Record]) -> Text? {
  last = saved.last() else return @text_of(key, number)
  earlier = saved[..saved.size - 1]
  if last.key == key and number == @next_number(key, earlier) {
    last.original
  } else {
    @text_after(key, number, earlier)
  }
}

spec fn State.next_number(self, key: ProfileKey, earlier: [Record]) -> Int {
  @record_count(key) + earlier.count(each => each.key == key) + 1
}

// A charge only depends on the record, and on the counts of its own profile.
spec fn State.charge_after(self, earlier: [Record], record: Record) -> Int {
  charges.addition(@counts_after(record.key, earlier), record).charge
}

spec fn State.charged(self, source: Label, saved: [Record]) -> Int {
  last = saved.last() else return 0
  earlier = saved[..saved.size - 1]
  @charged(source, earlier)
    + if last.key.source == source { @charge_after(earlier, last) } else { 0 }
}

// Whether the quota has room for a record, once the `earlier` ones have been saved.
spec fn State.fits(self, earlier: [Record], record: Record, quota: Int) -> Bool {
  @used(record.key.source) + @charged(record.key.source, earlier) + @charge_after(earlier, record)
    <= quota
}

// The records of a batch that are neither resent nor refused.
spec fn State.admitted(self, batch: [Record], quota: Int) -> [Record] {
  claim every record in result { batch.has(record) }

  last = batch.last() else return []
  earlier = @admitted(batch[..batch.size - 1], quota)
  is_new = @number_after(last.key, last.id, earlier) is none
  if is_new and @fits(earlier, last, quota) { earlier + [last] } else { earlier }
}

spec fn State.is_reply(
  self,
  reply: Outcome,
  earlier: [Record],
  record: Record,
  quota: Int,
) -> Bool {
  if @number_after(record.key, record.id, earlier) is some(number) {
    is_answer(reply, record, number, @text_after(record.key, number, earlier))
  } else if @fits(earlier, record, quota) {
    reply is :saved(number) and number == @next_number(record.key, earlier)
  } else {
    reply is :over_quota
  }
}

spec fn State.record_count(self, key: ProfileKey) -> Int {
  @profiles.row(key.parts())?.records else 0
}

spec fn State.is_counted(self, key: ProfileKey, path: Str) -> Bool {
  @profiles.row(key.parts())?.is_counted(path) else true
}

spec fn State.sightings(self, key: ProfileKey, path: Str) -> Int {
  @profiles.row(key.parts())?.sightings(path) else 0
}

// Whether each count of this profile has gone up by just the saved records that have its labels.
spec fn State.has_counted(self, before: State, key: ProfileKey, saved: [Record]) -> Bool {
  @record_count(key) == before.record_count(key) + saved.count(record => record.key == key)
    and every path: Text {
      if @is_counted(key, path) {
        before.is_counted(key, path)
          and @sightings(key, path)
            == before.sightings(key, path)
              + saved.count(record => record.key == key and record.fields.has(path))
      } else {
        // A field only goes uncounted for want of room.
        not before.is_counted(key, path) or (@profiles.row(key.parts())?.fields.size else 0) >= 500
      }
    }
}

spec fn State.has_remembered(self, before: State, saved: [Record]) -> Bool {
  every key: ProfileKey {
    (every id: Id? { @number_of(key, id) == before.number_after(key, id, saved) })
      and every number: Int {
        @text_of(key, number) == before.text_after(key, number, saved)
      }
  }
}

// Whether a confirmed record is saved under its number, and any id of its names that number.
spec fn State.backs_up(self, outcome: Outcome, record: Record) -> Bool {
  match outcome {
    :saved(number) | :resent(number) => @text_of(record.key, number) == some(record.original)
      and (record.id is none or @number_of(record.key, record.id) == some(number))
    :conflict | :over_quota => true
  }
}

// Whether each value that's new in a sample is from a record of the batch, and has its number.
spec fn State.has_sampled(self, before: State, batch: [Record], outcomes: [Outcome]) -> Bool {
  every key: SampleKey {
    @samples.row(key) == before.samples.row(key)
      or (@samples.row(key) is some(sampled) and any i in 0..min(batch.size, outcomes.size) {
        outcomes[i] is :saved(number) and is_taken_from(key, sampled, batch[i], number)
      })
  }
}

spec fn State.is_same_under(self, key: ProfileKey, before: State) -> Bool {
  identical(@profiles.row(key.parts()), before.profiles.row(key.parts()))
    and (every number: Int {
      @originals.row((key, number)) == before.originals.row((key, number))
    })
    and every slot: SampleKey {
      if slot.0 == key { @samples.row(slot) == before.samples.row(slot) }
    }
}

spec fn keeps_originals(before: State, after: State) -> Bool {
  every key: (ProfileKey, Int) {
    if before.originals.row(key) is some(original) { after.originals.row(key) == some(original) }
  }
}

// Whether ids have only been added, each with a record of its own profile.
spec fn keeps_ids(before: State, after: State) -> Bool {
  every key: (ProfileKey, Id) {
    after.ids.row(key) == before.ids.row(key)
      or (before.ids.row(key) is none
        and after.ids.row(key) is some(named)
        and after.originals.row((key.0, named.record)) is not none)
  }
}

spec fn saves_ids_once(batch: [Record], outcomes: [Outcome]) -> Bool {
  every later in 0..min(batch.size, outcomes.size) {
    every i in 0..later {
      if outcomes[i] is :saved(_) and has_id(batch[later], batch[i].key, batch[i].id) {
        outcomes[later] is :resent(_) | :conflict
      }
    }
  }
}

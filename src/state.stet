// The stored data, and the rules that every change to it has to follow.
import server/saved_state
import server/store
import ./labels { ProfileKey }
import ./records { Record }

data Original { text: Text }

pub type State {
  // Each profile's records are numbered from 1, in the order that they arrived.
  originals: store.Table<(ProfileKey, Int), Original, store.OnDisk> = store.Table(),
}

pub State is store.Tables

pub const database = saved_state.Database<State>.new()

pub State is saved_state.Stored {
  // This runs after every change, and nothing is saved if a rule is broken.
  fn rules(before: State, after: State, edit tx: saved_state.Tx) {
    originals_are_fixed = after.originals.all_old_rows(before.originals, _ => false)
    tx.guard_rule("an original record is never rewritten or removed", originals_are_fixed)
  }
}

// Saves a record, and returns its number.
pub fn State.collect(edit self, record: Record) -> Int {
  number = @originals.count_under(record.key) + 1
  @originals.insert((record.key, number), Original { text: record.original })
  number
}

pub fn State.original(self, key: ProfileKey, number: Int) -> Text? {
  @originals.get((key, number))?.text
}

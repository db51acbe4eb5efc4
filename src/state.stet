// The stored data, and the rules that every change to it has to follow.
import server/saved_state
import server/store
import ./labels { KeyParts, ProfileKey, Scope }
import ./profiles { Profile }
import ./records { Record }
import ./sampling

data Original { text: Text }

pub type State {
  profiles: store.Table<KeyParts, Profile, store.OnDisk> = store.Table(),
  // Each profile's records are numbered from 1, in the order that they arrived.
  originals: store.Table<(ProfileKey, Int), Original, store.OnDisk> = store.Table(),
}

pub State is store.Tables

pub const database = saved_state.Database<State>.new()

pub State is saved_state.Stored {
  // This runs after every change, and nothing is saved if a rule is broken.
  fn rules(before: State, after: State, edit tx: saved_state.Tx) {
    originals_are_fixed = after.originals.all_old_rows(before.originals, _ => false)
    tx.guard_rule("an original record is never rewritten or removed", originals_are_fixed)

    counts_match = after.profiles.all_changes(before.profiles, (parts, _, profile) => {
      profile?.records == after.originals.count_under(ProfileKey.of_parts(parts))
    })

    tx.guard_rule("a profile counts just the records that carry its labels", counts_match)
  }
}

// Saves a record, adds it to the profile for its labels, and returns its number.
pub fn State.collect(edit self, record: Record, now: Moment) -> Int {
  var profile = @profile(record.key) else Profile(now)
  number = profile.records + 1
  chosen = sampling.one_of_each(record.fields, number)
  profile.add(chosen, now)
  @profiles.put(record.key.parts(), profile)
  @originals.insert((record.key, number), Original { text: record.original })
  number
}

pub fn State.original(self, key: ProfileKey, number: Int) -> Text? {
  @originals.get((key, number))?.text
}

pub fn State.profile(self, key: ProfileKey) -> Profile? { @profiles.get(key.parts()) }

// Returns the profile that follows `previous`, among those whose keys begin with these labels.
pub fn State.next_profile(self, scope: Scope, previous: ProfileKey?) -> (ProfileKey, Profile)? {
  walk = match scope {
    :everything => @profiles.all()
    :source(source) => @profiles.all().under(source)
    :release(source, release) => @profiles.all().under((source, release))
  }

  rest = if previous is some(key) { walk.after(key.parts()) } else { walk }
  (parts, profile) = try rest.limit(1).to_list().first()
  (ProfileKey.of_parts(parts), profile)
}

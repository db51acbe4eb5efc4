// Compares two releases' profiles of one event.
import ./evidence
import ./fields { Field, SampledProfile }
import ./profiles { Profile, Tally }
import ./renames { Grounds }
import ./units { Shift }
import ./values { Kind }

pub type Change =
  | renamed(Grounds)
  | missing
  | rarer
  | added
  | type_changed
  | unit_changed(Shift)
  | undecided(Doubt)

// What may have happened, though the evidence doesn't show it.
pub type Doubt =
  | presence   // The field may be gone.
  | kind       // Its type may have changed.
  | unit       // Its unit may have changed.
  | uncounted  // The new profile had no room to count the field.

// `new_path` is the same as `path` unless the field was renamed.
pub data Finding { path: Text, new_path: Text, change: Change }

// Returns the findings in the order of their paths. A field may have several, as when it's renamed
// and switches unit at once.
pub fn compare(before: SampledProfile, after: SampledProfile) -> List<Finding> {
  old_paths = before.fields.keys()
  vanished =
    old_paths.filter(path => presence_change(before.profile, after.profile, path) is some(:missing))
  appeared = after.fields.keys().filter(path => is_new(before.profile, after.profile, path))
  renamed = renames.find(before, vanished, after, appeared)

  var findings = renamed.map(rename => {
    Finding { path: rename.from, new_path: rename.to, change: :renamed(rename.grounds) }
  })

  for path in old_paths {
    replacement = renamed.first_where(rename => rename.from == path)?.to
    if replacement is none
        and presence_change(before.profile, after.profile, path) is some(change) {
      findings.push(Finding { path, new_path: path, change })
    }

    later = after.fields.get(replacement else path) else continue
    for change in value_changes(before.fields[path], later) {
      findings.push(Finding { path, new_path: later.path, change })
    }
  }

  for path in appeared {
    if renamed.any(rename => rename.to == path) { continue }
    findings.push(Finding { path, new_path: path, change: :added })
  }

  findings.sorted_by(finding => finding.path[..])
}

fn presence_change(before: Profile, after: Profile, path: Str) -> Change? {
  old_share = try before.presence(path)
  new_share = after.presence(path) else return :undecided(:uncounted)
  match evidence.presence_trend(old_share, new_share) {
    :kept => none
    :unsure => :undecided(:presence)
    :rarer => :rarer
    :gone => :missing
  }
}

fn is_new(before: Profile, after: Profile, path: Str) -> Bool {
  before.presence(path) is some(old_share)
    and after.presence(path) is some(new_share)
    and old_share.is_negligible_beside(new_share)
}

fn value_changes(before: Field, after: Field) -> List<Change> {
  var changes = List<Change>()
  if type_change(before.tally, after.tally) is some(change) { changes.push(change) }
  if unit_change(before.amounts(), after.amounts()) is some(change) { changes.push(change) }
  changes
}

// A type has changed if any kind has become much rarer or much commoner. That also finds a change
// that only some of a site's pages made.
fn type_change(before: Tally, after: Tally) -> Change? {
  trends = Kind.all.flat_map(kind => {
    old_share = before.share_of(kind)
    new_share = after.share_of(kind)
    [evidence.trend(old_share, new_share), evidence.trend(new_share, old_share)]
  })

  if trends.any(trend => trend is :gone | :rarer) { return :type_changed }
  if trends.has(:unsure) and before.main_kind() != after.main_kind() {
    :undecided(:kind)
  } else {
    none
  }
}

fn unit_change(before: [F64], after: [F64]) -> Change? {
  shift = try units.find_shift(try units.spread_of(before), try units.spread_of(after))
  if min(before.size, after.size) >= units.min_amounts {
    :unit_changed(shift)
  } else {
    :undecided(:unit)
  }
}

// Compares two releases' profiles of one event.
import ./evidence
import ./fields { Field, SampledProfile }
import ./profiles { Profile, Tally }
import ./units { Shift }
import ./values { Kind }

pub type Change = missing | rarer | added | type_changed | unit_changed(Shift) | undecided(Doubt)

// What may have happened, though the evidence doesn't show it.
pub type Doubt =
  | presence   // The field may be gone.
  | kind       // Its type may have changed.
  | unit       // Its unit may have changed.
  | uncounted  // The new profile had no room to count the field.

pub data Finding { path: Text, change: Change }

// Returns the findings in the order of their paths.
pub fn compare(before: SampledProfile, after: SampledProfile) -> List<Finding> {
  var findings = List<Finding>()
  for path, field in before.fields {
    if presence_change(before.profile, after.profile, path) is some(change) {
      findings.push(Finding { path, change })
    }

    if after.fields.get(path) is some(later) {
      for change in value_changes(field, later) { findings.push(Finding { path, change }) }
    }
  }

  for path, _ in after.fields {
    if is_new(before.profile, after.profile, path) {
      findings.push(Finding { path, change: :added })
    }
  }

  findings.sorted_by(finding => finding.path[..])
}

fn presence_change(before: Profile, after: Profile, path: Str) -> Change? {
  old_share = try before.presence(path)
  new_share = after.presence(path) else return :undecided(:uncounted)
  match evidence.presence_trend(old_share, new_share) {
    :kept => none
    :unsure => :undecided(:presence)
    :rarer => :rarer
    :gone => :missing
  }
}

fn is_new(before: Profile, after: Profile, path: Str) -> Bool {
  before.presence(path) is some(old_share)
    and after.presence(path) is some(new_share)
    and old_share.is_negligible_beside(new_share)
}

fn value_changes(before: Field, after: Field) -> List<Change> {
  var changes = List<Change>()
  if type_change(before.tally, after.tally) is some(change) { changes.push(change) }
  if unit_change(before.amounts(), after.amounts()) is some(change) { changes.push(change) }
  changes
}

// A type has changed if any kind has become much rarer or much commoner. That also finds a change
// that only some of a site's pages made.
fn type_change(before: Tally, after: Tally) -> Change? {
  trends = Kind.all.flat_map(kind => {
    old_share = before.share_of(kind)
    new_share = after.share_of(kind)
    [evidence.trend(old_share, new_share), evidence.trend(new_share, old_share)]
  })

  if trends.any(trend => trend is :gone | :rarer) { return :type_changed }
  if trends.has(:unsure) and before.main_kind() != after.main_kind() {
    :undecided(:kind)
  } else {
    none
  }
}

fn unit_change(before: [F64], after: [F64]) -> Change? {
  shift = try units.find_shift(try units.spread_of(before), try units.spread_of(after))
  if min(before.size, after.size) >= units.min_amounts {
    :unit_changed(shift)
  } else {
    :undecided(:unit)
  }
}

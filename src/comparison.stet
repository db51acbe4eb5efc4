// Compares two releases' profiles of one event.
import ./evidence
import ./fields { Field, SampledProfile }
import ./profiles { Profile, Tally }
import ./renames { Grounds, Rename }
import ./units { Shift }
import ./values { Kind }

pub type Change =
  | renamed(Grounds)
  | missing
  | rarer
  | added
  | type_changed
  | unit_changed(Shift)
  | undecided(Doubt)

// What may have happened, though the evidence doesn't show it.
pub type Doubt =
  | presence   // The field may be gone.
  | kind       // Its type may have changed.
  | unit       // Its unit may have changed.
  | uncounted  // The new profile had no room to count the field.

// `new_path` is the same as `path` unless the field was renamed.
pub data Finding { path: Text, new_path: Text, change: Change }

// Returns the findings in the order of their paths. A field may have several, as when it's renamed
// and switches unit at once.
pub fn compare(before: SampledProfile, after: SampledProfile) -> List<Finding> {
  // **Small samples.** No field is said to be missing, rarer or renamed on a small sample.
  claim every finding in result {
    if finding.change is :missing | :rarer | :renamed(_) {
      is_well_sampled(before.profile, after.profile, finding.path)
    }
  }

  // **One replacement.** Two renames have the same old field exactly if they have the same new one.
  claim every first in result {
    every second in result {
      if first.change is :renamed(_) and second.change is :renamed(_) {
        (first.path == second.path) == (first.new_path == second.new_path)
      }
    }
  }

  vanished = before.fields.keys().filter(path => has_vanished(before.profile, after.profile, path))
  appeared = after.fields.keys().filter(path => is_new(before.profile, after.profile, path))
  renamed = renames.find(before, vanished, after, appeared)

  var findings = renamed.map(rename => {
    Finding { path: rename.from, new_path: rename.to, change: :renamed(rename.grounds) }
  })

  findings.append(other_findings(before, after, renamed, appeared))
  findings.sorted_by(finding => finding.path[..])
}

// Returns every finding but the renames.
fn other_findings(
  before: SampledProfile,
  after: SampledProfile,
  renamed: [Rename],
  appeared: [Text],
) -> List<Finding> {
  claim every finding in result { finding.change is not :renamed(_) }
  claim every finding in result {
    if finding.change is :missing | :rarer {
      is_well_sampled(before.profile, after.profile, finding.path)
    }
  }

  var findings = List<Finding>()
  for path, field in before.fields {
    replacement = renamed.first_where(rename => rename.from == path)?.to
    if replacement is none
        and presence_change(before.profile, after.profile, path) is some(change) {
      findings.push(Finding { path, new_path: path, change })
    }

    later = after.fields.get(replacement else path) else continue
    for change in value_changes(field, later) {
      findings.push(Finding { path, new_path: later.path, change })
    }
  }

  for path in appeared {
    if renamed.any(rename => rename.to == path) { continue }
    findings.push(Finding { path, new_path: path, change: :added })
  }

  findings
}

spec fn is_well_sampled(before: Profile, after: Profile, path: Str) -> Bool {
  evidence.is_large_sample(before.records, before.sightings(path), after.records)
}

fn presence_change(before: Profile, after: Profile, path: Str) -> Change? {
  claim if result is some(change) { change is :missing | :rarer | :undecided(_) }
  claim if result is some(:missing | :rarer) { is_well_sampled(before, after, path) }

  old_share = try before.presence(path)
  new_share = after.presence(path) else return :undecided(:uncounted)
  match evidence.presence_trend(old_share, new_share) {
    :kept => none
    :unsure => :undecided(:presence)
    :rarer => :rarer
    :gone => :missing
  }
}

fn has_vanished(before: Profile, after: Profile, path: Str) -> Bool {
  presence_change(before, after, path) is some(:missing)
}

fn is_new(before: Profile, after: Profile, path: Str) -> Bool {
  before.presence(path) is some(old_share)
    and after.presence(path) is some(new_share)
    and old_share.is_negligible_beside(new_share)
}

fn value_changes(before: Field, after: Field) -> List<Change> {
  claim every change in result { change is :type_changed | :unit_changed(_) | :undecided(_) }

  var changes = List<Change>()
  if type_change(before.tally, after.tally) is some(change) { changes.push(change) }
  if unit_change(before.amounts(), after.amounts()) is some(change) { changes.push(change) }
  changes
}

// A type has changed if any kind has become much rarer or much commoner. That also finds a change
// that only some of a site's pages made.
fn type_change(before: Tally, after: Tally) -> Change? {
  trends = Kind.all.flat_map(kind => {
    old_share = before.share_of(kind)
    new_share = after.share_of(kind)
    [evidence.trend(old_share, new_share), evidence.trend(new_share, old_share)]
  })

  if trends.any(trend => trend is :gone | :rarer) { return :type_changed }
  if trends.has(:unsure) and before.main_kind() != after.main_kind() {
    :undecided(:kind)
  } else {
    none
  }
}

fn unit_change(before: [F64], after: [F64]) -> Change? {
  shift = try units.find_shift(try units.spread_of(before), try units.spread_of(after))
  if min(before.size, after.size) >= units.min_amounts {
    :unit_changed(shift)
  } else {
    :undecided(:unit)
  }
}

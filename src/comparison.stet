// Compares two releases' profiles of one event.
import ./estimates
import ./evidence
import ./fields { Field, SampledProfile }
import ./profiles { Profile, Tally }
import ./renames { Grounds, Rename }
import ./units { MovedAmounts, Suspicion, Switch }
import ./values { Kind }

pub type Change =
  | renamed(Grounds)
  | missing
  | rarer
  | blanked
  | added
  | type_changed
  | unit_changed(Switch, MovedAmounts)
  | undecided(Doubt)

// What may have happened, though the evidence doesn't show it.
pub type Doubt =
  | presence                       // The field may be gone, or much rarer.
  | blanks                         // Its values may have turned blank.
  | kind                           // Its type may have changed.
  | unit(Suspicion, MovedAmounts)  // Its unit may have changed.
  | uncounted                      // The new profile had no room to count the field.

// `new_path` is the same as `path` unless the field was renamed.
pub data Finding { path: Text, new_path: Text, change: Change }

// Returns the findings in the order of their paths. A field may have several, as when it's renamed
// and switches unit at once.
pub fn compare(before: SampledProfile, after: SampledProfile) -> List<Finding> {
  // **Small samples.** No field is said to be missing, rarer, renamed or blanked on a small sample,
  // or unless both profiles counted it. And each finding agrees with the counts.
  claim every finding in result { is_supported(finding, before.profile, after.profile) }

  // **One replacement.** Two renames have the same old field exactly if they have the same new one.
  claim every first in result {
    every second in result {
      if first.change is :renamed(_) and second.change is :renamed(_) {
        (first.path == second.path) == (first.new_path == second.new_path)
      }
    }
  }

  // No other finding pairs two fields that a rename doesn't.
  claim every finding in result {
    finding.new_path == finding.path or any other in result {
      other.change is :renamed(_)
        and other.path == finding.path
        and other.new_path == finding.new_path
    }
  }

  // **One verdict.** Only one finding says what became of an old field, and only one says where a
  // new field came from.
  claim every path: Text { result.count(finding => finding.tells_fate_of(path)) <= 1 }
  claim every path: Text { result.count(finding => finding.tells_origin_of(path)) <= 1 }

  // **Nothing left out.** Each field that looks gone or rarer has its finding, and each new one is
  // added or a replacement.
  claim every path, _ in before.fields {
    if presence_change(before.profile, after.profile, path) is some(change) {
      any finding in result {
        finding.path == path
          and (finding.change.settles(change)
            or (change is :missing and finding.change is :renamed(_)))
      }
    }
  }

  claim every path, _ in before.fields {
    if is_plainly_gone(before.profile, after.profile, path) {
      any finding in result {
        finding.path == path and finding.change is :missing | :renamed(_)
      }
    }
  }

  claim every path, _ in before.fields {
    if has_lost_part(before.profile, after.profile, path) {
      any finding in result {
        finding.path == path and finding.change is :missing | :rarer | :renamed(_)
      }
    }
  }

  claim every path, _ in after.fields {
    if has_arrived(before.profile, after.profile, path) {
      any finding in result { finding.tells_origin_of(path) }
    }
  }

  // A likely rename is only left out if one of its fields is in another.
  claim every from, _ in before.fields {
    every to, _ in after.fields {
      if could_replace(before, from, after, to) {
        any finding in result {
          finding.change is :renamed(_) and (finding.path == from or finding.new_path == to)
        }
      }
    }
  }

  renamed = find_renames(before, after)
  var findings = rename_findings(renamed)
  findings.append(old_field_findings(before, after, renamed))
  findings.append(added_fields(before, after, renamed))
  findings.sorted_by(finding => finding.path[..])
}

fn find_renames(before: SampledProfile, after: SampledProfile) -> List<Rename> {
  claim renames.are_one_to_one(result)
  claim every rename in result {
    presence_change(before.profile, after.profile, rename.from) is some(:missing)
      and has_fallen(before.profile, after.profile, rename.from, 20)
      and has_arrived(before.profile, after.profile, rename.to)
  }

  claim every from, _ in before.fields {
    every to, _ in after.fields {
      if could_replace(before, from, after, to) {
        any rename in result { rename.from == from or rename.to == to }
      }
    }
  }

  vanished = before.fields.keys().filter(path => has_vanished(before.profile, after.profile, path))
  appeared = after.fields.keys().filter(path => is_new(before.profile, after.profile, path))
  renames.find(before, vanished, after, appeared)
}

fn rename_findings(renamed: [Rename]) -> List<Finding> {
  proved require renames.are_one_to_one(renamed)
  claim result.size == renamed.size
  claim every i, rename in renamed {
    result[i].path == rename.from
      and result[i].new_path == rename.to
      and result[i].change is :renamed(_)
  }

  claim every path: Text {
    result.count(finding => finding.tells_fate_of(path))
      <= if renamed.any(rename => rename.from == path) { 1 } else { 0 }
  }

  claim every path: Text {
    result.count(finding => finding.tells_origin_of(path))
      <= if renamed.any(rename => rename.to == path) { 1 } else { 0 }
  }

  renamed.map(rename => {
    Finding { path: rename.from, new_path: rename.to, change: :renamed(rename.grounds) }
  })
}

// Returns every finding about the old release's fields but the renames.
fn old_field_findings(
  before: SampledProfile,
  after: SampledProfile,
  renamed: [Rename],
) -> List<Finding> {
  claim every finding in result {
    finding.change is not :renamed(_) | :added
      and is_supported(finding, before.profile, after.profile)
  }

  claim every finding in result {
    finding.new_path == finding.path or any rename in renamed {
      rename.from == finding.path and rename.to == finding.new_path
    }
  }

  claim every path: Text {
    result.count(finding => finding.tells_fate_of(path))
      <= if renamed.any(rename => rename.from == path) { 0 } else { 1 }
  }

  claim every path: Text { result.count(finding => finding.tells_origin_of(path)) == 0 }
  claim every path, _ in before.fields {
    if presence_change(before.profile, after.profile, path) is some(change)
        and not renamed.any(rename => rename.from == path) {
      any finding in result { finding.path == path and finding.change.settles(change) }
    }
  }

  var findings = List<Finding>()
  for path, field in before.fields {
    invariant every each: Text {
      findings.count(finding => finding.tells_fate_of(each))
        <= if _rest.has(each) or renamed.any(rename => rename.from == each) { 0 } else { 1 }
    }

    replacement = renamed.first_where(rename => rename.from == path)?.to
    if replacement is none and fate_of(before, after, path) is some(change) {
      findings.push(Finding { path, new_path: path, change })
    }

    new_path = replacement else path
    later = after.fields.get(new_path) else continue
    findings.append(value_changes(field, later).map(change => Finding { path, new_path, change }))
  }

  findings
}

fn added_fields(before: SampledProfile, after: SampledProfile, renamed: [Rename]) -> List<Finding> {
  claim every finding in result {
    finding.change is :added
      and finding.new_path == finding.path
      and has_arrived(before.profile, after.profile, finding.path)
  }

  claim every path: Text { result.count(finding => finding.tells_fate_of(path)) == 0 }
  claim every path: Text {
    result.count(finding => finding.tells_origin_of(path))
      <= if renamed.any(rename => rename.to == path) { 0 } else { 1 }
  }

  claim every path, _ in after.fields {
    if has_arrived(before.profile, after.profile, path)
        and not renamed.any(rename => rename.to == path) {
      any finding in result { finding.tells_origin_of(path) }
    }
  }

  var findings = List<Finding>()
  for path, _ in after.fields {
    invariant every each: Text {
      findings.count(finding => finding.tells_origin_of(each))
        <= if _rest.has(each) or renamed.any(rename => rename.to == each) { 0 } else { 1 }
    }

    if is_new(before.profile, after.profile, path)
        and not renamed.any(rename => rename.to == path) {
      findings.push(Finding { path, new_path: path, change: :added })
    }
  }

  findings
}

// What became of an old field that wasn't renamed. A finding about its presence comes first, then
// `blanked`, then a doubt about its presence, and last a doubt about its blanks.
fn fate_of(before: SampledProfile, after: SampledProfile, path: Str) -> Change? {
  presence = presence_change(before.profile, after.profile, path)
  if presence is some(:missing | :rarer | :undecided(:uncounted)) { return presence }

  // If the new release hasn't sent the field at all, it has no values that could be blank.
  if not after.fields.has(path) { return presence }

  // A doubt about the records that lack the field mustn't hide what's known of those that have it.
  blanks = blank_change(before, after, path)
  if blanks is some(:blanked) { blanks } else { presence else blanks }
}

fn presence_change(before: Profile, after: Profile, path: Str) -> Change? {
  claim if result is some(change) {
    change is :missing | :rarer | :undecided(:presence | :uncounted)
  }

  claim if result is some(:missing) { has_fallen(before, after, path, 20) }
  claim if result is some(:rarer) { has_become_rarer(before, after, path) }
  claim if is_plainly_gone(before, after, path) { result is some(:missing) }
  claim if has_lost_part(before, after, path) { result is some(:missing | :rarer) }

  old_share = try before.presence(path)
  new_share = after.presence(path) else return :undecided(:uncounted)
  match evidence.presence_trend(old_share, new_share) {
    :kept => none
    :unsure => :undecided(:presence)
    :rarer => :rarer
    :gone => :missing
  }
}

// Judges a field's presence again, with its blanks counted as absent. Both releases have the field.
fn blank_change(before: SampledProfile, after: SampledProfile, path: Str) -> Change? {
  claim if result is some(change) { change is :blanked | :undecided(:blanks) }
  claim if result is some(:blanked) { has_lost_real_values(before.profile, after.profile, path) }

  match estimates.trend(before.real_values(path), after.real_values(path)) {
    :kept => none
    :unsure => :undecided(:blanks)
    :rarer | :gone => :blanked
  }
}

fn has_vanished(before: Profile, after: Profile, path: Str) -> Bool {
  presence_change(before, after, path) is some(:missing)
}

fn is_new(before: Profile, after: Profile, path: Str) -> Bool {
  claim result == has_arrived(before, after, path)

  before.presence(path) is some(old_share)
    and after.presence(path) is some(new_share)
    and new_share.hits > 0
    and old_share.is_negligible_beside(new_share)
}

fn value_changes(before: Field, after: Field) -> List<Change> {
  claim every change in result {
    change is :type_changed | :unit_changed(_, _) | :undecided(:kind | :unit(_, _))
  }

  var changes = List<Change>()
  if type_change(before.tally, after.tally) is some(change) { changes.push(change) }
  if unit_change(before, after) is some(change) { changes.push(change) }
  changes
}

// A type has changed if any kind has become much rarer or much commoner. That also finds a change
// that only some of a site's pages made.
fn type_change(before: Tally, after: Tally) -> Change? {
  shares = Kind.all.flat_map(kind => {
    old_share = before.share_of(kind)
    new_share = after.share_of(kind)
    [(old_share, new_share), (new_share, old_share)]
  })

  halvings = shares.map(((from, to)) => evidence.halving(from, to))
  if halvings.has(:beyond_chance) { return :type_changed }

  looks_replaced = before.main_kind() != after.main_kind()
    and shares.any(((from, to)) => evidence.looks_gone(from, to))
  if halvings.has(:suspected) or looks_replaced { :undecided(:kind) } else { none }
}

fn unit_change(before: Field, after: Field) -> Change? {
  found = try units.compare(before.amounts(), after.amounts())
  match found.conclusion {
    :switched(switch) => :unit_changed(switch, found.moved)
    :suspected(suspicion) => :undecided(:unit(suspicion, found.moved))
  }
}

// ## What the claims mean

// Whether this is that change of presence, or a surer finding in place of a doubt about it.
spec fn Change.settles(self, presence: Change) -> Bool {
  self == presence or (self is :blanked and presence is :undecided(:presence))
}

pub spec fn Finding.tells_fate_of(self, path: Str) -> Bool {
  @path == path
    and @change is :renamed(_)
      | :missing
      | :rarer
      | :blanked
      | :undecided(:presence | :blanks | :uncounted)
}

pub spec fn Finding.tells_origin_of(self, path: Str) -> Bool {
  @new_path == path and @change is :renamed(_) | :added
}

pub spec fn is_supported(finding: Finding, before: Profile, after: Profile) -> Bool {
  match finding.change {
    :missing => has_fallen(before, after, finding.path, 20)
    :rarer => has_become_rarer(before, after, finding.path)
    :blanked => has_lost_real_values(before, after, finding.path)
    :renamed(_) =>
      has_fallen(before, after, finding.path, 20) and has_arrived(before, after, finding.new_path)
    :added => has_arrived(before, after, finding.new_path)
    :type_changed | :unit_changed(_, _) | :undecided(_) => true
  }
}

spec fn could_replace(before: SampledProfile, from: Str, after: SampledProfile, to: Str) -> Bool {
  has_vanished(before.profile, after.profile, from)
    and has_arrived(before.profile, after.profile, to)
    and renames.is_likely(before, from, after, to)
}

// Whether a large sample shows that a field is at most one `parts`-th as common as it was.
pub spec fn has_fallen(before: Profile, after: Profile, path: Str, parts: Int) -> Bool {
  before.is_counted(path)
    and after.is_counted(path)
    and evidence.is_large_sample(before.records, before.sightings(path), after.records)
    and parts * after.sightings(path) * before.records <= before.sightings(path) * after.records
}

pub spec fn has_become_rarer(before: Profile, after: Profile, path: Str) -> Bool {
  has_fallen(before, after, path, 2) or has_lost_part(before, after, path)
}

// Whether a field went from 98% of 100 or more records to 80% or less of 100 or more.
pub spec fn has_lost_part(before: Profile, after: Profile, path: Str) -> Bool {
  before.is_counted(path)
    and after.is_counted(path)
    and evidence.is_partial_loss(
      before.sightings(path),
      before.records,
      after.sightings(path),
      after.records,
    )
}

// Whether a large sample shows that fewer records have a real value, if any plain text may have
// been real before and may be blank now.
pub spec fn has_lost_real_values(before: Profile, after: Profile, path: Str) -> Bool {
  before.fields.get(path) is some(earlier)
    and after.fields.get(path) is some(later)
    and evidence.shows_fall(
      earlier.numbers + earlier.numerals + earlier.booleans + earlier.texts,
      before.records,
      later.numbers + later.numerals + later.booleans,
      after.records,
    )
}

// Whether a field was in every record of the old release, and is in none of the new one's.
pub spec fn is_plainly_gone(before: Profile, after: Profile, path: Str) -> Bool {
  before.records >= 100
    and after.records >= 100
    and before.sightings(path) == before.records
    and after.is_counted(path)
    and after.sightings(path) == 0
}

// Whether the new release has sent a field, which was at most a twentieth as common before.
pub spec fn has_arrived(before: Profile, after: Profile, path: Str) -> Bool {
  before.is_counted(path)
    and after.is_counted(path)
    and after.sightings(path) > 0
    and 20 * before.sightings(path) * after.records <= after.sightings(path) * before.records
}

// Compares two releases' profiles of one event.
import ./evidence
import ./fields { SampledProfile }
import ./profiles { Profile }

pub type Change = missing | rarer | added | undecided(Doubt)

// What may have happened, though the evidence doesn't show it.
pub type Doubt =
  | presence   // The field may be gone.
  | uncounted  // The new profile had no room to count the field.

pub data Finding { path: Text, change: Change }

// Returns the findings in the order of their paths.
pub fn compare(before: SampledProfile, after: SampledProfile) -> List<Finding> {
  var findings = List<Finding>()
  for path, _ in before.fields {
    if presence_change(before.profile, after.profile, path) is some(change) {
      findings.push(Finding { path, change })
    }
  }

  for path, _ in after.fields {
    if is_new(before.profile, after.profile, path) {
      findings.push(Finding { path, change: :added })
    }
  }

  findings.sorted_by(finding => finding.path[..])
}

fn presence_change(before: Profile, after: Profile, path: Str) -> Change? {
  old_share = try before.presence(path)
  new_share = after.presence(path) else return :undecided(:uncounted)
  match evidence.presence_trend(old_share, new_share) {
    :kept => none
    :unsure => :undecided(:presence)
    :rarer => :rarer
    :gone => :missing
  }
}

fn is_new(before: Profile, after: Profile, path: Str) -> Bool {
  before.presence(path) is some(old_share)
    and after.presence(path) is some(new_share)
    and old_share.is_negligible_beside(new_share)
}

// The line that an analyst reads about each finding.
import json { Json }
import ./comparison { Change, Finding }
import ./fields { SampledProfile }
import ./profiles { Profile }
import ./renames { Confidence }
import ./reports { covering_paths, Reading }
import ./sides { Side }
import ./wording { is_doubt }

// What an analyst calls each sort of Change. JSON has the case's name.
pub type FindingName =
  | renamed
  | missing
  | rarer
  | blanked
  | added
  | type_changed
  | unit_changed
  | undecided

pub data Explanation {
  event: Text,
  finding: FindingName,
  field: Text,
  new_field: Text?,
  confidence: Confidence?,
  factor: F64?,  // The known unit's factor that the amounts fit best.
  summary: Text,
  reports: List<Text>,  // Those that depend on the field, by its old name or its new one.
  before: Side,
  after: Side,
}

pub Explanation is Json {
  before as "old"
  after as "new"
}

pub fn explain_all(
  event: Str,
  before: SampledProfile,
  after: SampledProfile,
  readings: [Reading],
) -> List<Explanation> {
  claim every line in result { line.is_supported(before.profile, after.profile) }
  claim every line in result { line.shows(before, after) }
  claim has_one_verdict_each(result)
  claim leaves_nothing_out(result, before, after)

  findings = comparison.compare(before, after)
  lines = findings.map(finding => explain(event, finding, before, after, readings))
  prove every path: Text {
    lines.count(line => line.tells_fate_of(path))
      <= findings.count(finding => finding.tells_fate_of(path))
  }

  prove every path: Text {
    lines.count(line => line.tells_origin_of(path))
      <= findings.count(finding => finding.tells_origin_of(path))
  }

  lines
}

fn explain(
  event: Str,
  finding: Finding,
  before: SampledProfile,
  after: SampledProfile,
  readings: [Reading],
) -> Explanation {
  // **The words.** Each finding is called what it is, and one that's undecided is worded as a
  // doubt.
  claim result.finding.name == word_for(finding.change)
  claim result.field == finding.path and result.later_field() == finding.new_path
  claim if finding.change is :undecided(_) { is_doubt(result.summary) }
  claim result.shows(before, after)

  Finding { path, new_path, change } = finding
  covering = covering_paths(path) + covering_paths(new_path)
  (old_side, new_side) = sides.of_finding(finding, before, after)

  Explanation {
    event,
    finding: name_of(change),
    field: path,
    new_field: if new_path == path { none } else { new_path },
    confidence: if change is :renamed(grounds) { grounds.confidence } else { none },
    factor: if change is :unit_changed(switch, _) { F64(10).powi(switch.shift) } else { none },
    summary: wording.summary(finding, before, after),
    reports: readings.filter_map(each => if each.has_any(covering) { each.report } else { none }),
    before: old_side,
    after: new_side,
  }
}

table name_of(change: Change) -> FindingName {
  :renamed(_)         => :renamed
  :missing            => :missing
  :rarer              => :rarer
  :blanked            => :blanked
  :added              => :added
  :type_changed       => :type_changed
  :unit_changed(_, _) => :unit_changed
  :undecided(_)       => :undecided
}

// ## What the claims mean

spec fn word_for(change: Change) -> Str {
  match change {
    :renamed(_) => "renamed"
    :missing => "missing"
    :rarer => "rarer"
    :blanked => "blanked"
    :added => "added"
    :type_changed => "type_changed"
    :unit_changed(_, _) => "unit_changed"
    :undecided(_) => "undecided"
  }
}

spec fn Explanation.later_field(self) -> Str { @new_field else @field }

// **Small samples,** in the analyst's words.
pub spec fn Explanation.is_supported(self, before: Profile, after: Profile) -> Bool {
  match @finding {
    :missing => comparison.has_fallen(before, after, @field, 20)
    :rarer => comparison.has_become_rarer(before, after, @field)
    :blanked => comparison.has_lost_real_values(before, after, @field)
    :renamed => comparison.has_fallen(before, after, @field, 20)
      and comparison.has_arrived(before, after, @later_field())
    :added => comparison.has_arrived(before, after, @later_field())
    :type_changed | :unit_changed => true
    :undecided => is_doubt(@summary)
  }
}

// **One replacement.** Each field has at most one verdict, and only a rename pairs two fields.
pub spec fn has_one_verdict_each(lines: [Explanation]) -> Bool {
  (every path: Text { lines.count(line => line.tells_fate_of(path)) <= 1 })
    and (every path: Text { lines.count(line => line.tells_origin_of(path)) <= 1 })
    and every line in lines {
      line.later_field() == line.field or any other in lines {
        other.finding is :renamed
          and other.field == line.field
          and other.later_field() == line.later_field()
      }
    }
}

spec fn Explanation.tells_fate_of(self, path: Str) -> Bool {
  @field == path and @finding is :renamed | :missing | :rarer | :blanked
}

spec fn Explanation.tells_origin_of(self, path: Str) -> Bool {
  @later_field() == path and @finding is :renamed | :added
}

pub spec fn leaves_nothing_out(
  lines: [Explanation],
  before: SampledProfile,
  after: SampledProfile,
) -> Bool {
  (every path, _ in before.fields {
    if comparison.is_plainly_gone(before.profile, after.profile, path) {
      any line in lines { line.field == path and line.finding is :missing | :renamed }
    }
  })
    and (every path, _ in before.fields {
      if comparison.has_lost_part(before.profile, after.profile, path) {
        any line in lines { line.tells_fate_of(path) and line.finding is not :blanked }
      }
    })
    and every path, _ in after.fields {
      if comparison.has_arrived(before.profile, after.profile, path) {
        any line in lines { line.tells_origin_of(path) }
      }
    }
}

// **Real examples.** Each side has its own release's count of the field, and examples from its
// sample.
pub spec fn Explanation.shows(self, before: SampledProfile, after: SampledProfile) -> Bool {
  @before.shows(before, @field) and @after.shows(after, @later_field())
}

// A day's report, what the tables allow it to have, and why it may be refused.

must only panic explicitly

import ./hauls { Haul, HaulProblem, checked, has_problem, is_allowed, is_checked, is_same_haul }
import ./message { Header, max_revision }
import ./tables { Tables }

// One boat's hauls on one day. A haul's catches may be in any order. The first report is revision
// 0, and a correction is the whole day again under a higher one, up to 99.
pub data Report { vessel: Int, day: Int, hauls: List<Haul>, revision: Int = 0 }

// A position in a report counts from 0.
pub data BadHaul { position: Size, problem: HaulProblem }

// `size` is how many bytes a message with only this haul would take.
pub data LongHaul { position: Size, size: Size }

pub type Refusal =
  | vessel_out_of_range
  | day_out_of_range
  | too_many_hauls
  | bad_haul(BadHaul)
  | haul_too_long(LongHaul)
  // The report has no hauls, and its one message would take this many bytes.
  | header_too_long(Size)
  | revision_out_of_range
  // This position was asked for, and the report has no haul there.
  | no_such_haul(Int)

Refusal is Shown {
  fn text(self) -> Text {
    match self {
      :vessel_out_of_range => "the vessel is outside the tables' range"
      :day_out_of_range => "the day is outside the tables' range"
      :too_many_hauls => "the report has more hauls than the tables allow"
      :bad_haul(haul) => "haul {haul.position + 1}: {haul.problem}"
      :haul_too_long(haul) => "haul {haul.position + 1} needs a message of {haul.size} bytes"
      :header_too_long(size) => "a report with no hauls needs a message of {size} bytes"
      :revision_out_of_range => "the revision isn't from 0 to {max_revision}"
      :no_such_haul(position) => "the report has no haul {i128(position) + 1}"
    }
  }
}

// Says what to correct, counting hauls from 1. The caller owns the text.
export fn Refusal.describe(self) -> Text { "{self}" }

// The header of the message that begins at this haul.
pub fn Report.header(self, first_haul: Int) -> Header {
  Header { vessel: @vessel, day: @day, haul_count: @hauls.size, first_haul, revision: @revision }
}

pub spec fn is_allowed_report(tables: Tables, report: Report) -> Bool {
  tables.vessels.min <= report.vessel <= tables.vessels.max
    and tables.days.min <= report.day <= tables.days.max
    and 0 <= report.revision <= 99
    and report.hauls.size <= tables.max_hauls
    and every haul in report.hauls { is_allowed(tables, haul) }
}

// Whether a refusal names something in the report that the tables really don't allow.
pub spec fn breaks_rule(tables: Tables, report: Report, refusal: Refusal) -> Bool {
  match refusal {
    :vessel_out_of_range => not (tables.vessels.min <= report.vessel <= tables.vessels.max)
    :day_out_of_range => not (tables.days.min <= report.day <= tables.days.max)
    :revision_out_of_range => not (0 <= report.revision <= 99)
    :too_many_hauls => report.hauls.size > tables.max_hauls
    :bad_haul(BadHaul { position, problem }) =>
      position < report.hauls.size and has_problem(tables, report.hauls[position], problem)
    :haul_too_long(_) | :header_too_long(_) | :no_such_haul(_) => false
  }
}

pub spec fn is_checked_report(tables: Tables, report: Report) -> Bool {
  is_allowed_report(tables, report) and every haul in report.hauls { is_checked(tables, haul) }
}

// Whether two reports differ in nothing but the order of each haul's catches.
pub spec fn is_same_report(a: Report, b: Report) -> Bool {
  a.vessel == b.vessel
    and a.day == b.day
    and a.revision == b.revision
    and a.hauls.size == b.hauls.size
    and every i in 0..a.hauls.size { is_same_haul(a.hauls[i], b.hauls[i]) }
}

// Returns the report with each haul's catches sorted by species, if the tables allow it.
pub fn checked_report(tables: Tables, report: Report) -> Report fails Refusal {
  claim succeeds == is_allowed_report(tables, report)
  claim if fails problem { breaks_rule(tables, report, problem) }
  claim if succeeds {
    is_checked_report(tables, result) and is_same_report(result, report)
  }

  if not tables.vessels.has(report.vessel) { fail :vessel_out_of_range }
  if not tables.days.has(report.day) { fail :day_out_of_range }
  if not (0 <= report.revision <= max_revision) { fail :revision_out_of_range }
  if report.hauls.size > tables.max_hauls { fail :too_many_hauls }

  var hauls = List<Haul>()
  for position, haul in report.hauls {
    hauls.push(checked(tables, haul) catch problem {
      fail :bad_haul(BadHaul { position, problem })
    })
  }

  Report { vessel: report.vessel, day: report.day, hauls, revision: report.revision }
}

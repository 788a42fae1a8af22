// Writes an answer for a person to read.
import unicode
import ./machine { Answer, Coverage, PartCoverage }
import ./warranty { Remaining, Status }

pub fn text(answer: Answer) -> Text {
  var rows: List<List<Text>> = [["PART", "CUSTOMER'S COVERAGE", "CLAIM AGAINST SUPPLIER"]]
  for part in answer.parts {
    rows.push([label(part), cell(part.customer) else "excluded", cell(part.supplier) else "none"])
    if part.spare is some(spare) {
      rows.push(["", "{spare.warrantor}, spare of {spare.sold}: {describe(spare.status)}"])
    }
  }

  "{heading(answer)}\n\n{unicode.format_table(rows, [])}"
}

fn heading(answer: Answer) -> Text {
  reported = "Fault reported on {answer.reported}."
  reading = answer.meter else return "{reported} The meter hadn't been read yet."
  "{reported} The meter showed {reading.hours} h on {reading.date}."
}

fn label(part: PartCoverage) -> Text {
  indented = "  ".repeat(part.depth) + part.id
  if part.name is some(name) { "{indented} ({name})" } else { indented }
}

fn cell(coverage: Coverage?) -> Text? {
  coverage.map(given => "{given.warrantor}: {describe(given.status)}")
}

fn describe(status: Status) -> Text {
  match status {
    :covered(left) => describe_remaining(left)
    :not_started => "not started"
    :expired(expiry) => "expired after {expiry.last_day}"
    :hours_used_up(limit) => "hours used up at {limit.at_meter} h"
    :suspended(missed) => "suspended, maintenance was due {missed.maintenance_due}"
    :voided(missed) => "void, maintenance was due {missed.maintenance_due}"
  }
}

fn describe_remaining(left: Remaining) -> Text {
  var words = "covered until {left.until}"
  if left.hours_left is some(hours) { words.add(" or {hours} h more") }
  words
}

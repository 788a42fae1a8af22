// Why a record, or a question about it, is refused.
import time { Date }

pub type Problem =
  | unknown_part(id: Text)
  | repeated_part(id: Text)
  | unknown_terms(name: Text)
  | machine_without_terms
  | excluded_with_terms(id: Text)
  | meter_runs_backward(date: Date, hours: Int, earlier_hours: Int)
  | hours_above_later(hours: Int, later: Date, later_hours: Int)
  | used_before_delivery(id: Text, date: Date)
  | breakdown_before_delivery(date: Date)
  | due_before_delivery(due: Date)
  | paid_before_delivery(id: Text, date: Date)
  | replaced_before_any_delivery(id: Text, date: Date)
  | reported_before_any_delivery(id: Text, reported: Date)
  | breakdown_ends_early(date: Date)
  | replaced_before_report(id: Text, date: Date)
  | rival_spares(id: Text, date: Date, hours: Int)
  | rival_billing(id: Text, date: Date, hours: Int)
  | billing_unlike_job(id: Text, date: Date, assembly: Text)
  | paid_without_spare_sales(id: Text, date: Date)
  | maintenance_in_time(due: Date)
  | maintenance_without_parts(due: Date)
  | waived_before_due(due: Date, waived: Date)

pub Problem is Shown {
  fn text(self) -> Text {
    match self {
      :unknown_part(id) => "the machine has no part \"{id}\""
      :repeated_part(id) => "two parts have the id \"{id}\""
      :unknown_terms(name) => "there are no terms named \"{name}\""
      :machine_without_terms => "the machine has to name its terms, or be excluded"
      :excluded_with_terms(id) => "\"{id}\" is excluded, but also names terms"
      :meter_runs_backward(date, hours, earlier_hours) =>
        "the meter shows {hours} h on {date}, but had already shown {earlier_hours} h"
      :hours_above_later(hours, later, later_hours) =>
        "the meter can't have shown {hours} h at the report, "
          + "since it showed only {later_hours} h on {later}"
      :used_before_delivery(id, date) => "\"{id}\" is put to use on {date}, before its delivery"
      :breakdown_before_delivery(date) =>
        "a breakdown begins on {date}, before the machine's delivery"
      :due_before_delivery(due) => "maintenance is due on {due}, before the machine's delivery"
      :paid_before_delivery(id, date) =>
        "\"{id}\" has a paid replacement on {date}, before the machine's delivery"
      :replaced_before_any_delivery(id, date) =>
        "\"{id}\" is replaced on {date}, before every delivery in the record"
      :reported_before_any_delivery(id, reported) =>
        "a fault of \"{id}\" is reported on {reported}, before every delivery in the record"
      :breakdown_ends_early(date) => "the breakdown of {date} ends before it begins"
      :replaced_before_report(id, date) =>
        "\"{id}\" is replaced on {date}, before its fault was reported"
      :rival_spares(id, date, hours) =>
        "\"{id}\" is replaced twice at {hours} h on {date}, with different suppliers. "
          + "Keep the entry for the part that stayed in"
      :rival_billing(id, date, hours) =>
        "\"{id}\" is replaced twice at {hours} h on {date}, with different billing"
      :billing_unlike_job(id, date, assembly) =>
        "\"{id}\" is replaced with \"{assembly}\" on {date}, "
          + "but has a billing that the entry for \"{assembly}\" doesn't have"
      :paid_without_spare_sales(id, date) =>
        "the replacement of \"{id}\" on {date} is paid, but the record has no spare_sales"
      :maintenance_in_time(due) => "the maintenance due on {due} was done in time, and not missed"
      :maintenance_without_parts(due) => "the maintenance due on {due} names no parts"
      :waived_before_due(due, waived) =>
        "the maintenance due on {due} is waived on {waived}, before it was due"
    }
  }
}

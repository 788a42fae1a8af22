// Nothing can happen to what hasn't been delivered, so an earlier date has to be a mistake.
import ./calendar { Day }
import ./places { has_delivery_by, has_possible_dates }
import ./problem { Problem }
import ./record { Record }
import ./tree { Tree }

pub fn refuse_early_dates(source: Record, parts: Tree) {
  proved require parts.follows(source)
  claim succeeds == every event in source.history { has_possible_dates(source, event) }

  first = first_delivery(source, parts)
  for event in source.history {
    match event {
      :reading(_) => {}
      :commissioning(entry) => if entry.date < source.delivered {
        fail Problem.used_before_delivery(entry.part, entry.date)
      }
      :breakdown(entry) => if entry.date < source.delivered {
        fail Problem.breakdown_before_delivery(entry.date)
      }
      :missed_maintenance(entry) => if entry.date < source.delivered {
        fail Problem.due_before_delivery(entry.date)
      }
      :replacement(entry) => {
        if entry.billing == :paid and entry.date < source.delivered {
          fail Problem.paid_before_delivery(entry.part, entry.date)
        }

        if entry.date.day_number() < first {
          fail Problem.replaced_before_any_delivery(entry.part, entry.date)
        }

        if entry.reported is some(reported) and reported.day_number() < first {
          fail Problem.reported_before_any_delivery(entry.part, reported)
        }
      }
    }
  }
}

fn first_delivery(source: Record, parts: Tree) -> Day {
  proved require parts.follows(source)
  claim has_delivery_by(source, result) and not has_delivery_by(source, result - 1)

  var first = source.delivered.day_number()
  for node in parts.nodes {
    if node.supplier is some(contract) { first = min(first, contract.delivered) }
  }

  for event in source.history {
    if event is :replacement(entry) and entry.supplier is some(supplier) {
      first = min(first, supplier.delivered.day_number())
    }
  }

  first
}

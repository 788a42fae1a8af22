// Asks the library about one failed gearbox.
import time { Date }
import warranty { Fault, Machine, Record }

const source: [u8] = embed "cartoner.json"

fn main() {
  cartoner = Machine(Record.from_json(source))
  reported = Date.of(2027, 1, 7) else panic("that's a date")
  gearbox = cartoner.coverage(Fault { reported, part: "gearbox", hours: 7050 }).parts[0]
  if not gearbox.is_covered() { return Console.print("it isn't covered") }

  // Either of the customer's warranties may be the one that covers it, or both.
  if gearbox.customer is some(coverage) and coverage.status is :covered(left) {
    Console.print("{coverage.warrantor} covers it until {left.until}")
  }

  if gearbox.spare is some(spare) and spare.status is :covered(left) {
    Console.print("{spare.warrantor} covers it until {left.until}, as a spare of {spare.sold}")
  }
}

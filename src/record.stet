// A machine's record, as the manufacturer supplies it. checks.stet says why one may be refused.
import json { Json }
import time { Date }
import ./calendar { Hours }
import ./problem { Problem }
import ./terms { Contract, Period, Start, Terms }

pub data Record {
  manufacturer: Text,
  delivered: Date,
  final_limit: Period,
  terms: Map<Text, Terms>,  // By the names that parts refer to.
  spare_sales: SpareSales? = none,
  machine: Part,
  history: List<Event> = [],  // In any order.
}

pub Record is Json

// The warranty that the manufacturer gives on a spare that it sells.
pub data SpareSales { terms: Text, final_limit: Period }

// A place in the machine, which keeps its id when the part there is replaced. An assembly is a part
// that has parts, and they have its terms, exclusion and supplier unless they have their own.
pub data Part {
  id: Text,
  name: Text? = none,
  terms: Text? = none,
  excluded: Bool = false,                 // The customer has no warranty on it.
  commissioned_separately: Bool = false,  // Commissioning an assembly around it leaves it out.
  supplier: Supplier? = none,
  parts: List<Part> = [],
}

// The warranty that the manufacturer has on a part that it bought.
pub data Supplier {
  name: Text,
  terms: Text,
  delivered: Date,
  starts: Start,
  final_limit: Period? = none,
}

// An event that names a part is also about all that's inside it. `hours` is always what the
// machine's hour meter showed.
pub type Event =
  | commissioning(Commissioning)
  | reading(Reading)
  | breakdown(Breakdown)
  | replacement(Replacement)
  | missed_maintenance(MissedMaintenance)

pub Event is Json { tag = :member("event") }

pub data Commissioning { date: Date, part: Text, hours: Hours }
pub data Reading { date: Date, hours: Hours }

pub data Breakdown {
  date: Date,  // The first lost day.
  last_day: Date? = none,  // None while it's still standing.
  stopped: Text,  // The assembly that stood still, which may be more than the part that failed.
}

pub data Replacement {
  date: Date,
  part: Text,
  hours: Hours,
  reported: Date? = none,      // When the old part's fault was reported, if that was before `date`.
  supplier: Supplier? = none,  // Given if the new part was bought with a warranty of its own.
  billing: Billing? = none,    // None leaves it to each warranty whether the fault was covered.
}

// Neither renews the machine's warranty, or says anything of what the supplier did.
pub type Billing = paid | goodwill

pub data MissedMaintenance {
  date: Date,         // The last day on which it would have been in time.
  parts: List<Text>,  // The assemblies that it concerns.
  made_up: Date? = none,
  waived: Date? = none,  // When the manufacturer agreed to overlook it. No supplier has.
}

// Unknown fields are refused, since a misspelled "hours" would otherwise mean unlimited hours.
pub fn Record.from_json(source: [u8]) -> Record fails json.Error {
  json.decode_strict<Record>(source)
}

internal fn Record.customer_contract(self, terms_name: Str) -> Contract {
  Contract {
    warrantor: @manufacturer,
    party: :manufacturer,
    terms: @terms_named(terms_name),
    delivered: @delivered.day_number(),
    starts: :commissioning,
    final_limit: @final_limit,
  }
}

internal fn Record.supplier_contract(self, supplier: Supplier) -> Contract {
  Contract {
    warrantor: supplier.name,
    party: :supplier,
    terms: @terms_named(supplier.terms),
    delivered: supplier.delivered.day_number(),
    starts: supplier.starts,
    final_limit: supplier.final_limit,
  }
}

// Returns the contract for the spare warranty that a paid replacement buys.
internal fn Record.spare_contract(self, sale: Replacement) -> Contract {
  sales = @spare_sales else fail Problem.paid_without_spare_sales(sale.part, sale.date)
  Contract {
    warrantor: @manufacturer,
    party: :manufacturer,
    terms: @terms_named(sales.terms),
    delivered: sale.date.day_number(),
    starts: :commissioning,
    final_limit: sales.final_limit,
  }
}

fn Record.terms_named(self, name: Str) -> Terms {
  @terms.get(name) else fail Problem.unknown_terms(name)
}

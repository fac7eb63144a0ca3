// Where the energy has gone since time 0, in joules. No entry is worked out from the others, so
// their balance is a real check on a run.

pub data Ledger {
  from_heaters: List<F64>,  // by zone
  from_outside: List<F64>,  // by boundary
  in_zones: List<F64>,      // negative for a zone that has cooled
  to_outside: List<F64>,
}

pub fn Ledger.added(self) -> F64 { @from_heaters.sum() + @from_outside.sum() }
pub fn Ledger.stored(self) -> F64 { @in_zones.sum() }
pub fn Ledger.lost(self) -> F64 { @to_outside.sum() }
pub fn Ledger.imbalance(self) -> F64 { @added() - @stored() - @lost() }

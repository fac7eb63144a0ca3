// Where the energy has gone since time 0, in joules. No entry is worked out from the others, so
// their balance is a real check on a run.

pub data Ledger {
  from_heaters: List<F64>,  // by zone
  from_edges: [F64; 4],     // by side
  in_zones: List<F64>,      // negative for a zone that has cooled
  to_edges: [F64; 4],
}

pub fn Ledger.added(self) -> F64 { @from_heaters.sum() + @from_edges.sum() }
pub fn Ledger.stored(self) -> F64 { @in_zones.sum() }
pub fn Ledger.lost(self) -> F64 { @to_edges.sum() }
pub fn Ledger.imbalance(self) -> F64 { @added() - @stored() - @lost() }

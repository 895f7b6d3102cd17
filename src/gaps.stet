// Fills empty slots by moving works that other slots can do without. It's a search that may miss a
// way, since packing displays into allowances is as hard as bin packing.
import ./gaps/afresh
import ./gaps/chains
import ./plan { Plan, keeps_filled }

// Returns whether it filled any.
pub fn fill(edit plan: Plan) -> Bool {
  claim terminates
  claim plan.has_same_works_and_slots(old plan)
  claim keeps_filled(old plan.hung, plan.hung)
  claim if result { plan.gap_count() < (old plan).gap_count() } else { plan.hung == old plan.hung }

  chains.fill(edit plan) or afresh.fill(edit plan)
}

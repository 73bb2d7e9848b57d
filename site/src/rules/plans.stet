// What the director plans, and what it promises of each plan's acts, which the show's proofs rely
// on.
import ./acts { Act }
import ./folding { Fold }
import ./sheet { Sheet, fits_after }

// Only a gust's plan brings a voice, which is due this many ticks after it begins.
pub data Plan { acts: List<Act>, voice_due_in: Int? = none }

pub fn Plan.new(take acts: List<Act>) -> Plan { Plan { acts } }

// A plan begins by springing this many folds open, and springs no more.
pub spec fn springs_open(plan: [Act], folds: Int) -> Bool {
  folds <= plan.size
    and every at in 0..plan.size { (plan[at] is :unfold(_, :sprung)) == (at < folds) }
}

// A plan that springs one fold open springs them all, either at once or when a corner has lifted.
pub spec fn springs_all_or_none(plan: [Act], sheet: Sheet) -> Bool {
  springs_none(plan)
    or springs_open(plan, sheet.folds.size)
    or (plan.first() == :lift_corner and springs_open(plan[1..], sheet.folds.size))
}

pub spec fn springs_none(plan: [Act]) -> Bool {
  every act in plan { act is not :unfold(_, :sprung) }
}

// Nothing but unfolding comes before a plan's fold, which fits the map that's left by then.
pub spec fn its_fold_fits(plan: [Act], folds: [Fold]) -> Bool {
  every at in 0..plan.size {
    if plan[at] is :fold(fold, _) {
      at <= folds.size
        and fits_after(folds[..folds.size - at], fold)
        and every earlier in 0..at { plan[earlier] is :unfold(_, _) }
    }
  }
}

pub spec fn joins_none(plan: [Act]) -> Bool {
  every act in plan { act is not :join(_) }
}

pub spec fn folds_none(plan: [Act]) -> Bool {
  every act in plan { act is not :fold(_, _) }
}

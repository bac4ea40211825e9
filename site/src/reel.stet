// The timing of an ancestry. A position counts branches from the root, so 2.5 is halfway from the
// second species after the root to the third.

pub const seconds_per_branch = 1.9

// The share of each branch's time for which the animal rests, at either end.
const rest = 0.14

// A change that's under way, from the species at `step - 1` in the lineage to the one at `step`.
pub data Still { step: Int, progress: F64 }

pub fn still_at(position: F64, branch_count: Int) -> Still {
  require branch_count >= 1
  claim 1 <= result.step <= branch_count

  step = position.ceil().to_int_clamped(1, branch_count)
  share = ((position - F64(step - 1) - rest) / (1.0 - 2.0 * rest)).clamp(0.0, 1.0)
  Still { step, progress: share * share * (3.0 - 2.0 * share) }
}

test "a reel starts at the root, rests at each species, and ends at the last" {
  expect still_at(0.0, 3) == Still { step: 1, progress: 0.0 }
  expect still_at(1.0, 3) == Still { step: 1, progress: 1.0 }
  expect still_at(1.1, 3) == Still { step: 2, progress: 0.0 }
  expect still_at(1.5, 3).progress.is_near(0.5, 0.001)
  expect still_at(3.0, 3) == Still { step: 3, progress: 1.0 }
}

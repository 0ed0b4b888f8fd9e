// Tells slow progress from none, so that relaxing knows when to give up.

// Relaxing gives up after this many steps in a row that get nowhere.
const patience = 40

// A jammed foam can creep on almost forever. So a gain counts only once it comes to this share of
// the smallest bubble's width, and there's a limit that's far above the steps a foam needs.
const least_gain_share = 1e-4
const most_steps = 2000

// The best that's been reached so far.
pub type Progress {
  least_gain: F64,
  error: F64 = F64.infinity(),
  merit: F64 = F64.infinity(),
  imbalance: F64 = F64.infinity(),  // This is from the last step that got somewhere.
  steps: Int = 0,
  idle_steps: Int = 0,
}

pub fn Progress.new(areas: [F64]) -> Progress {
  smallest = areas.min() else panic("a foam has bubbles")
  Progress { least_gain: least_gain_share * smallest.sqrt() }
}

pub fn Progress.note(edit self, error: F64, merit: F64, imbalance: F64) {
  @steps += 1
  @idle_steps += 1
  if error < 0.9 * @error { (@error, @idle_steps) = (error, 0) }
  if error < 0.01 and merit + @least_gain < @merit { (@merit, @idle_steps) = (merit, 0) }

  // A pin that pulls hard comes to rest slowly, long after the gains are too small to count.
  if @idle_steps == 0 or imbalance < 0.1 * @imbalance { (@imbalance, @idle_steps) = (imbalance, 0) }
}

pub fn Progress.should_give_up(self) -> Bool { @idle_steps >= patience or @steps >= most_steps }

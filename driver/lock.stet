// Decides, frame by frame, whether a camera counts as locked.

// `outside` is a frame that may have been out of tolerance. `unmeasured` is one that seems to be in
// step, but had no pulse to show it.
pub type Verdict = within | outside | unmeasured

pub type LockFrames = Int where it >= 1
pub type CoastFrames = Int where it >= 0

// Each count is of frames in a row: those within tolerance while seeking, and unmeasured ones while
// holding.
pub type Lock = seeking(Count) | holding(Count)

type Count = Int where it >= 0

// `is_sure` says that the frame that's beginning can't be out of tolerance. A run that's complete
// waits for that, and a lock ends without it.
pub fn next(
  lock: Lock,
  verdict: Verdict,
  is_sure: Bool,
  needed: LockFrames,
  max_coast: CoastFrames,
) -> Lock {
  match (lock, verdict) {
    (_, :outside) => :seeking(0)

    // A frame that wasn't measured isn't known to be within tolerance, so it breaks the run.
    (:seeking(_), :unmeasured) => :seeking(0)
    (:seeking(run), :within) if run < needed - 1 => :seeking(run + 1)
    (:seeking(run), :within) => if is_sure { :holding(0) } else { :seeking(run) }
    (:holding(_), _) if not is_sure => :seeking(0)
    (:holding(_), :within) => :holding(0)
    (:holding(coasted), :unmeasured) => {
      if coasted < max_coast { :holding(coasted + 1) } else { :seeking(0) }
    }
  }
}

// Whether a lock is borne out by the verdicts on all the frames so far.
pub spec fn is_earned(lock: Lock, verdicts: [Verdict], needed: Int, max_coast: Int) -> Bool {
  match lock {
    :seeking(run) => has_run(verdicts, verdicts.size, run)
    :holding(coasted) => coasted <= max_coast
      and has_run(verdicts, verdicts.size - coasted, 1)
      and any end in 0..=verdicts.size {
        has_run(verdicts, end, needed) and every i in end..verdicts.size { verdicts[i] != :outside }
      }
  }
}

// Whether the `length` frames before `end` were all within tolerance.
pub spec fn has_run(verdicts: [Verdict], end: Int, length: Int) -> Bool {
  0 <= length <= end <= verdicts.size and every i in end - length..end { verdicts[i] == :within }
}

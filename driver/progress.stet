// Keeps a camera's lock, or its run toward one, from frame to frame and through a change of delay.

import ./lock as locks { CoastFrames, Lock, Verdict }
import ./settings { CableDelay, Settings }

// What one call of the driver makes of the frames that have ended since the last.
pub data Finding {
  verdict: Verdict,
  frames: Int where 1 <= it <= 64,

  // Whether the frame that's beginning can't be out of tolerance.
  is_sure: Bool,
  max_coast: CoastFrames,

  // The cable delays by which the frame's pulse would have been on time.
  on_time: Delays,
}

// For a camera that's plainly out of step, whatever its pulse showed.
pub fn Finding.outside() -> Finding {
  Finding { verdict: :outside, frames: 1, is_sure: false, max_coast: 0, on_time: Delays {} }
}

pub data Delays { shortest_ns: Int = 0, longest_ns: Int = Int.max_value() }

fn Delays.shared_with(self, other: Delays) -> Delays {
  Delays {
    shortest_ns: max(@shortest_ns, other.shortest_ns),
    longest_ns: min(@longest_ns, other.longest_ns),
  }
}

pub type Progress {
  pub readonly lock: Lock = :seeking(0),

  // The delays by which every frame of a run that's under way would have been on time.
  run_delays: Delays = Delays {},
}

pub fn Progress.new() -> Progress { Progress {} }

// Takes a finding, and adds a verdict to `verdicts` for each of its frames.
pub fn Progress.add(
  edit self,
  finding: Finding,
  settings: Settings,
  edit verdicts: ProofOnly<List<Verdict>>,
) {
  proved require finding.max_coast <= settings.coast_frames
  proved require locks.is_earned(@lock, verdicts, settings.lock_frames, settings.coast_frames)

  spec verdict = finding.verdict
  claim verdicts == old verdicts + List.filled(finding.frames, verdict)
  claim locks.is_earned(@lock, verdicts, settings.lock_frames, settings.coast_frames)
  claim if @lock is :holding(coasted) {
    finding.is_sure and verdict != :outside and (coasted == 0) == (verdict is :within)
  }

  claim if @lock is :holding(_) and old @lock is :seeking(_) {
    verdict is :within and locks.has_run(verdicts, verdicts.size, settings.lock_frames)
  }

  if @lock is :seeking(run) {
    @run_delays = if run == 0 { finding.on_time } else { @run_delays.shared_with(finding.on_time) }
  }

  for done in 0..finding.frames {
    invariant verdicts == old verdicts + List.filled(done, verdict)

    @lock =
      locks.next(@lock, finding.verdict, finding.is_sure, settings.lock_frames, finding.max_coast)
    verdicts = proof_only(verdicts + [finding.verdict])
  }
}

// Whether a run that's under way was on time by this delay too.
pub fn Progress.has_run_by(self, delay_ns: CableDelay) -> Bool {
  @run_delays.shortest_ns <= delay_ns <= @run_delays.longest_ns
}

// Ends a lock or a run.
pub fn Progress.restart(edit self) { @lock = :seeking(0) }

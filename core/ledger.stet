// Adds splices to the rolls, and keeps track of the report that each came from.

must not panic

import ./rolls { Rolls, Splice }
import ./units { RollId, Time }

// At `time`, `roll` was joined on at the splicing point.
pub data Report { time: Int, roll: RollId }

// A report, and the splice that was placed for it.
pub data Joint { report: Report, is_late: Bool, splice: Splice }

pub type Ledger {
  // The time of the newest splice that has been placed, or else of the run's start.
  pub readonly newest_time: Time,
  pub readonly joints: ProofOnly<List<Joint>> = proof_only([]),
}

// Whether `rolls` has these splices and no others.
pub spec fn Ledger.matches(self, rolls: Rolls) -> Bool {
  rolls.splices == @joints.map(joint => joint.splice)
}

pub spec fn Ledger.has(self, report: Report, is_late: Bool) -> Bool {
  any joint in @joints { joint.report == report and joint.is_late == is_late }
}

pub fn Ledger.new(time: Time) -> Ledger { Ledger { newest_time: time } }

pub fn Ledger.add(edit self, joint: Joint, edit rolls: Rolls) {
  proved require @matches(rolls)
  claim @matches(rolls) and @joints == old @joints + [joint]

  rolls.add(joint.splice)
  @newest_time = max(@newest_time, joint.report.time)
  @joints = proof_only(@joints + [joint])
}

// Adds splices to the rolls, and keeps track of the report that each came from.

must not panic

import ./rolls { Rolls, Splice }
import ./units { Position, RollId, Time }

// At `time`, `roll` was joined on at the splicing point.
pub data Report { time: Int, roll: RollId }

// A report, and the splice that was placed for it.
pub data Joint { report: Report, is_late: Bool, splice: Splice }

pub type Ledger {
  // The time of the newest splice that has been placed, or else of the run's start.
  pub readonly newest_time: Time,
  pub readonly joints: ProofOnly<List<Joint>> = proof_only([]),
  // When the run began, and on which roll.
  pub readonly start: ProofOnly<Report>,
}
  claim @start.time <= @newest_time and @has_none_after(@newest_time)
  claim @newest_time == @start.time or any joint in @joints { joint.report.time == @newest_time }

// Whether `rolls` has these splices and no others, and names the right roll for every spot.
pub spec fn Ledger.matches(self, rolls: Rolls) -> Bool {
  rolls.splices == @joints.map(joint => joint.splice)
    and rolls.first_roll == @start.roll
    and every position: Position, roll: RollId {
      if rolls.comes_from(position, roll) { @is_newest_at(position, roll) }
    }
}

// Whether `roll` is the one that was joined on last, by the time in its report, at or before
// `position`. A splice from before the run changes no roll.
pub spec fn Ledger.is_newest_at(self, position: Int, roll: RollId) -> Bool {
  (roll == @start.roll and every joint in @joints { not @is_behind(joint, position) })
    or any newest in @joints {
      newest.report.roll == roll and @is_behind(newest, position) and every joint in @joints {
        if @is_behind(joint, position) { joint.report.time <= newest.report.time }
      }
    }
}

spec fn Ledger.is_behind(self, joint: Joint, position: Int) -> Bool {
  joint.splice.at <= position and joint.report.time >= @start.time
}

pub spec fn Ledger.has_none_after(self, time: Int) -> Bool {
  every joint in @joints { joint.report.time <= time }
}

pub spec fn Ledger.has_none_beyond(self, position: Int) -> Bool {
  every joint in @joints { joint.splice.at <= position }
}

pub spec fn Ledger.has(self, report: Report, is_late: Bool) -> Bool {
  any joint in @joints { joint.report == report and joint.is_late == is_late }
}

pub fn Ledger.new(time: Time, roll: RollId) -> Ledger {
  Ledger { newest_time: time, start: proof_only(Report { time, roll }) }
}

pub fn Ledger.add(edit self, joint: Joint, edit rolls: Rolls) {
  proved require @matches(rolls)
  proved require if joint.report.time >= @newest_time {
    joint.splice.roll == joint.report.roll
  } else {
    @has_none_beyond(joint.splice.at) and rolls.comes_from(joint.splice.at, joint.splice.roll)
  }

  claim @newest_time == max(old @newest_time, joint.report.time) and @start == old @start
  claim @matches(rolls) and @joints == old @joints + [joint]

  rolls.add(joint.splice)
  @newest_time = max(@newest_time, joint.report.time)
  @joints = proof_only(@joints + [joint])
}

// Lemmas for `Aligner.next_stretch`, about the foil that it's about to hand out.

part of coatline

// This saves the prover a long search.
proof fn roll_was_named_by_a_push(aligner: Aligner, report: Report, position: Int) {
  require aligner.rolls.comes_from(position, report)
  claim report == aligner.rolls.start
    or (aligner.reports + aligner.late_reports).has(report) and report.time >= aligner.start.time
}

proof fn unmarked_foil_is_clear(aligner: Aligner, span: Span) {
  require every splice in aligner.rolls.splices { not splice.touches(span) }
  require aligner.ready_to() is some(limit) and span.end <= limit
  claim every report in aligner.reports + aligner.late_reports {
    aligner.is_clear_of(report.time, span.start, span.end)
  }
}

proof fn ready_foil_has_its_samples(aligner: Aligner, span: Span) {
  require span.start == aligner.rolls.cut_to
  require aligner.is_finished or span.end + aligner.setup.dry_at <= aligner.farthest
  claim every i, lane in aligner.lanes {
    has_true_samples(lane, i, span.start, span.end, aligner.pushes, aligner.moves(), aligner.setup)
  } by {
    samples_are_final(lane.bare, aligner.unsettled.items(), span)
    samples_are_final(lane.wet, aligner.unsettled.items(), span)
    samples_are_final(lane.dry, aligner.unsettled.items(), span)
  }
}

proof fn fresh_foil_was_not_cut_off(aligner: Aligner, span: Span) {
  require every splice in aligner.rolls.splices { splice.loss_in(span) is not :everything }
  require aligner.ready_to() is some(limit) and span.end <= limit
  claim every report in aligner.reports + aligner.late_reports {
    aligner.keeps_weighed_foil(report.time, span.start, span.end)
  }
}

// `newest` is the change that names the recipe, by where the changes were placed. Outside every
// changeover, their times say the same.
proof fn settled_foil_has_its_recipe(aligner: Aligner, newest: Change, span: Span) {
  require not aligner.schedule.has_changeover_in(span.start, span.end)
  require aligner.schedule.is_ruled_by(newest, span.start, span.end)
  require aligner.ready_to() is some(limit) and span.end <= limit
  claim aligner.has_settled_coat(span.start, span.end)
  claim aligner.was_in_force(newest.recipe, span.start, span.end)

  changes = aligner.changes + aligner.late_changes
  prove every change in changes {
    min(change.time, aligner.roller.time) <= newest.time
      or aligner.was_coated_by(change.time, span.end)
  }

  if any placement in aligner.schedule.placements {
    placement.at <= span.start and placement.change == newest
  } {
    prove any change in changes {
      change.recipe == newest.recipe
        and change.time >= newest.time
        and aligner.was_uncoated_at(change.time, span.start)
    }
  } else {
    prove every change in changes {
      change.time < aligner.start.time or aligner.was_coated_by(change.time, span.end)
    }
  }
}

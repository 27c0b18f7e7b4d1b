// Lemmas for `Aligner.next_stretch`, about the foil that it's about to hand out.

part of coatline

proof fn unmarked_foil_is_clear(aligner: Aligner, span: Span) {
  require every splice in aligner.rolls.splices { not splice.touches(span) }
  require aligner.ready_to() is some(limit) and span.end <= limit
  claim every report in aligner.reports + aligner.late_reports {
    aligner.is_clear_of(report.time, span.start, span.end)
  }
}

proof fn ready_foil_has_its_samples(aligner: Aligner, span: Span) {
  require span.start == aligner.rolls.cut_to
  require aligner.is_finished or span.end + aligner.setup.dry_at <= aligner.farthest
  claim every i, lane in aligner.lanes {
    has_true_samples(lane, i, span.start, span.end, aligner.pushes, aligner.moves(), aligner.setup)
  } by {
    samples_are_final(lane.bare, aligner.unsettled.items(), span)
    samples_are_final(lane.wet, aligner.unsettled.items(), span)
    samples_are_final(lane.dry, aligner.unsettled.items(), span)
  }
}

proof fn fresh_foil_was_not_cut_off(aligner: Aligner, span: Span) {
  require every splice in aligner.rolls.splices { not splice.leaves_stale(span) }
  require aligner.ready_to() is some(limit) and span.end <= limit
  claim every report in aligner.reports + aligner.late_reports {
    aligner.keeps_weighed_foil(report.time, span.start, span.end)
  }
}

// Says, for claims, what `Aligner.next_stretch` promises of a stretch. In each rule, `self` is the
// aligner after that call, and `before` is the aligner before it.

part of coatline

spec fn Stretch.run_end(self) -> Int { @run_start + @end - @start }

// It's the next piece of foil, and each lane's segment is worked out from that lane's samples on
// that piece. The rules below tie those pieces and samples to what was pushed.
spec fn Aligner.is_graded_piece(self, stretch: Stretch, before: Aligner) -> Bool {
  recipe = @schedule.current.recipe
  is_changeover = @schedule.has_changeover_in(stretch.run_start, stretch.run_end())
  stretch.segments.size == @setup.lanes and any piece: Piece {
    stretch.is_at(piece)
      and is_next_piece(piece, before.rolls, @rolls)
      and every i, segment in stretch.segments {
        conditions = Conditions {
          limits: recipe.lanes[i],
          has_splice: piece.has_splice,
          is_changeover,
        }

        is_segment_of(segment, before.lanes[i], piece, conditions, @setup)
      }
  }
}

spec fn Stretch.is_at(self, piece: Piece) -> Bool {
  @roll == piece.roll
    and @start == piece.start
    and @end == piece.end
    and @run_start == piece.span.start
}

// **No gaps or overlaps,** whatever lengths the splices give.
spec fn Aligner.leaves_no_gap(self, stretch: Stretch, before: Aligner) -> Bool {
  (start, end) = (stretch.run_start, stretch.run_end())

  // A run's first stretch begins at 0, or at the hindmost splice that's behind that.
  begins_run = if before.rolls.is_uncut() {
    (every splice in @rolls.splices { start <= splice.at })
      and start <= 0
      and (start == 0 or @rolls.has_splice_at(start))
  }

  // Only a roll's first stretch can be moved, and only to a length that was pushed for that roll
  // during the run.
  follows_on_roll = if stretch.start != before.rolls.used_of(stretch.roll) {
    not before.rolls.has_piece_of(stretch.roll) and any report in @reports + @late_reports {
      report.roll == stretch.roll and report.used == stretch.start and report.time >= @start.time
    }
  }

  // Only a splice, a change or the end of the run makes a stretch short.
  has_right_length = if end - start != @setup.segment_length {
    @rolls.has_splice_at(end)
      or @schedule.has_change_at(end)
      or @is_finished and end == @roller.position
  }

  begins_run and follows_on_roll and has_right_length
}

// **The same stretch.**
spec fn Aligner.has_own_readings(self, stretch: Stretch, before: Aligner) -> Bool {
  (start, end) = (stretch.run_start, stretch.run_end())

  // Its samples are the readings that were taken on it, and none of those was dropped, or is still
  // waiting.
  has_all_samples = every i, lane in before.lanes {
    has_true_samples(lane, i, start, end, @pushes, @moves(), @setup)
  }

  // A weight is never made up, or taken from another lane, gauge or stretch.
  has_own_weights = every i, segment in stretch.segments {
    has_true_weights(segment, i, start, end, @pushes, @settled, @setup)
  }

  // No weight is given for foil that was weighed, wound back and cut off.
  was_not_cut_off = if stretch.segments.any(segment => has_weight(segment)) {
    every report in @reports + @late_reports { @keeps_weighed_foil(report.time, start, end) }
  }

  has_all_samples and has_own_weights and was_not_cut_off
}

spec fn has_weight(segment: Segment) -> Bool {
  segment.bare is not none or segment.wet is not none or segment.dry is not none
}

// **The right roll,** by the times and the rolls that were pushed.
spec fn Aligner.has_right_roll(self, stretch: Stretch) -> Bool {
  (start, end) = (stretch.run_start, stretch.run_end())

  // A splice that's still to be placed can't change it, since it's beyond the stretch.
  is_final = if not @is_finished {
    beyond = end + @setup.splice_margin
    beyond < @roller.position
      and every move in @unsettled.items() { beyond < min(move.from, move.to) }
  }

  stretch.roll == @rolls.current.roll
    and (every position in start..end { @rolls.comes_from(position, @rolls.current) })
    and is_final
}

// **One recipe,** which is that of the newest change that's placed at or before it.
spec fn Aligner.has_right_recipe(self, stretch: Stretch) -> Bool {
  (start, end) = (stretch.run_start, stretch.run_end())

  // A change that's still to be placed can't alter it, since the stretch was coated before it.
  is_final = every change in @coater.waiting { @was_coated_by(change.time, end) }

  stretch.recipe == @schedule.current.recipe.number
    and @schedule.is_ruled_by(@schedule.current, start, end)
    and is_final
}

// **Never good** with a gauge that didn't see it.
spec fn is_good_only_if_seen(stretch: Stretch, before: Aligner) -> Bool {
  every i, segment in stretch.segments {
    if segment.grade is :good {
      before.lanes[i].is_seen_by_all(stretch.run_start, stretch.run_end())
    }
  }
}

// **Never good** with a splice. That's true of every one that has been pushed, even if it's late or
// still waiting.
spec fn Aligner.is_good_only_if_unspliced(self, stretch: Stretch) -> Bool {
  (start, end) = (stretch.run_start, stretch.run_end())
  if stretch.segments.any(segment => segment.grade is :good) {
    (every splice in @rolls.splices { not start <= splice.at <= end })
      and every report in @reports + @late_reports { @is_clear_of(report.time, start, end) }
  }
}

// **Never good** in a changeover, or by the wrong recipe. That goes by when each change was made,
// and not by where it was placed, so it's true even of one that's too late or still waiting.
spec fn Aligner.is_good_only_by_its_recipe(self, stretch: Stretch) -> Bool {
  (start, end, recipe) = (stretch.run_start, stretch.run_end(), @schedule.current.recipe)
  every i, segment in stretch.segments {
    if segment.grade is :good {
      @has_settled_coat(start, end)
        and @was_in_force(recipe, start, end)
        and is_in_limits(segment, recipe.lanes[i])
    }
  }
}

// After `finish`, all the foil is due. Until then, a stretch is due once it has passed the last
// gauge, and only a long rollback can hold it up.
spec fn Aligner.has_nothing_due(self) -> Bool {
  if @is_finished { return @rolls.cut_to >= @roller.position }
  @rolls.cut_to + @setup.segment_length + @setup.dry_at > @farthest or @was_just_far_back()
}

// **A stopped line adds no length.** No foil is handed out while it's still on its roll or, until
// `finish`, before it has passed the last gauge.
spec fn Aligner.has_given_only_what_is_due(self) -> Bool {
  @rolls.cut_to <= @roller.position and (@is_finished or @rolls.cut_to + @setup.dry_at <= @farthest)
}

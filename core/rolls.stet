// Cuts the run's foil into pieces, each from one source roll.

must not panic

import ./cut_off { CutOff, Loss }
import ./track { Span }
import ./units { Length, Position, RollId, UsedLength, max_position }

// At `time`, `roll` was joined on at the splicing point. The report may say how much of it had
// gone.
pub data Report { time: Int, roll: RollId, used: UsedLength? = none }

// The reported roll begins at `at`. The joint itself is somewhere from `from` to `to`.
pub data Splice {
  report: Report,
  // Whether the report came too late to go where it was made.
  is_late: Bool,
  at: Position,
  from: Int,
  to: Int,
  // Usually there's none, since it takes a long rollback.
  cut_off: CutOff? = none,
}
  where from <= at <= to,
    if cut_off is some(foil) { from <= foil.start and foil.end - 1 <= to } else { true }

// Foil that only touches the splice counts, so both sides of a joint are marked.
pub fn Splice.touches(self, span: Span) -> Bool {
  claim result == (max(@from, span.start) <= min(@to, span.end))

  @from <= span.end and span.start <= @to
}

pub fn Splice.loss_in(self, span: Span) -> Loss {
  if @cut_off is some(foil) { foil.loss_in(span) } else { :nothing }
}

// Whether the two begin at one spot, and spoil just the same foil.
fn Splice.coincides_with(self, other: Splice) -> Bool {
  (@at, @from, @to, @cut_off) == (other.at, other.from, other.to, other.cut_off)
}

// A span of the run, and where it lay on its roll.
pub data Piece { span: Span, roll: RollId, start: Size, end: Size, has_splice: Bool, loss: Loss }

pub type Rolls {
  pub readonly piece_length: Length where it > 0,
  // When the run began, on which roll, and how far into it.
  pub readonly start: Report,
  // What named the last piece's roll. That's a splice's report, or else the run's start.
  pub readonly current: Report,
  // The splices from the first that may yet mark a piece. They're in the order that they were
  // placed, which may not be that of their times or their positions.
  ahead: List<Splice> = [],
  // For claims, every splice that has been placed.
  pub readonly splices: ProofOnly<List<Splice>> = proof_only([]),
  // Where the first piece starts. A splice that's made behind the run's start moves it back.
  pub readonly origin: Position = 0,
  pub readonly cut_to: Position = 0,
  // Where each roll's last piece ended. A roll that's spliced in again carries on from there.
  ends: Map<RollId, Size> = Map(),
}
  claim @origin <= min(@cut_to, 0)
  claim @origin == 0 or @has_splice_at(@origin)
  claim if @is_uncut() {
    every splice in @splices { splice.at >= @origin }
  }
  claim every splice in @ahead { @splices.has(splice) }
  // **Memory doesn't grow** with the splices at one place.
  claim every j in 0..@ahead.size, i in 0..j { not @ahead[i].coincides_with(@ahead[j]) }
  // A splice that nothing stands for can neither mark a piece nor name its roll.
  claim every splice in @splices {
    @stands_for(splice)
      or not @is_uncut() and splice.to < @cut_to and splice.report.time <= @current.time
  }
  claim @current.time >= @start.time and (@is_on_first_roll() or @is_on_spliced_roll())
  claim every _, length in @ends { length <= max_position + @cut_to - @origin }
  claim every roll, _ in @ends {
    roll == @start.roll or any splice in @splices {
      splice.report.roll == roll and splice.report.time <= @current.time
    }
  }

// Whether it still has `splice`, or one that coincides with it and is at least as new.
spec fn Rolls.stands_for(self, splice: Splice) -> Bool {
  any kept in @ahead {
    kept.coincides_with(splice) and kept.report.time >= splice.report.time
  }
}

spec fn Rolls.is_on_first_roll(self) -> Bool {
  @current == @start
    and every splice in @splices { @stands_for(splice) or splice.report.time < @start.time }
}

spec fn Rolls.is_on_spliced_roll(self) -> Bool {
  not @is_uncut() and any splice in @splices { splice.report == @current and splice.at <= @cut_to }
}

pub fn Rolls.is_uncut(self) -> Bool { @cut_to == @origin }

// Whether the pieces that have been cut reach as far as the foil that `splice` marks.
pub fn Rolls.is_too_late_for(self, splice: Splice) -> Bool {
  not @is_uncut() and splice.from <= @cut_to
}

// No piece will ever start before this.
pub spec fn Rolls.floor(self) -> Int {
  if @is_uncut() { -max_position } else { @cut_to }
}

pub spec fn Rolls.has_splice_at(self, position: Int) -> Bool {
  any splice in @splices { splice.at == position }
}

pub spec fn Rolls.has_piece_of(self, roll: RollId) -> Bool { @ends.has(roll) }

// Where the next piece of `roll` starts, unless it's the roll's first and its splice gave a length.
pub spec fn Rolls.used_of(self, roll: RollId) -> Int {
  if @ends.get(roll) is some(end) { return end }
  if roll == @start.roll and @start.used is some(used) { used } else { 0 }
}

pub spec fn Rolls.has(self, report: Report, is_late: Bool) -> Bool {
  any splice in @splices { splice.report == report and splice.is_late == is_late }
}

// Whether `report` is of the roll that was joined on last, by its time, at or before `position`. A
// splice from before the run changes no roll.
pub spec fn Rolls.comes_from(self, position: Int, report: Report) -> Bool {
  (report == @start and every splice in @splices { not @is_behind(splice, position) })
    or any newest in @splices {
      newest.report == report and @is_behind(newest, position) and every splice in @splices {
        if @is_behind(splice, position) { splice.report.time <= newest.report.time }
      }
    }
}

spec fn Rolls.is_behind(self, splice: Splice, position: Int) -> Bool {
  splice.at <= position and splice.report.time >= @start.time
}

pub fn Rolls.new(piece_length: Length, start: Report) -> Rolls {
  require piece_length > 0

  Rolls { piece_length, start, current: start }
}

pub fn Rolls.add(edit self, splice: Splice) {
  claim @splices == old @splices + [splice] and @floor() == (old self).floor()

  if @is_uncut() and splice.at < @origin { (@origin, @cut_to) = (splice.at, splice.at) }
  @splices = proof_only(@splices + [splice])

  // The splices of a stop would pile up if each were kept, and only the newest can name any foil.
  // It goes at the end, so that it still wins a tie with a splice that's placed elsewhere.
  if @ahead.find_last_where(other => other.coincides_with(splice)) is some(i) {
    if splice.report.time < @ahead[i].report.time { return }
    _ = @ahead.remove(i)
  }

  @ahead.push(splice)
}

// Cuts the next piece, if it ends by `limit`. With `is_end`, a piece has to end there, even if
// that makes it short.
pub fn Rolls.cut(edit self, limit: Position, is_end: Bool) -> Piece? {
  claim @splices == old @splices
  claim if result is none { identical(self, old self) }
  claim if result is none {
    limit - @cut_to < if is_end { 1 } else { @piece_length }
  }

  claim if result is some(piece) {
    is_next_piece(piece, old self, self) and piece.span.end <= limit
  }

  claim if result is some(piece) and piece.span.end - piece.span.start < @piece_length {
    (is_end and piece.span.end == limit) or @has_splice_at(piece.span.end)
  }

  // **Memory doesn't grow** with the splices. They're only kept from the first that's still needed.
  claim if result is not none and @ahead.first() is some(first) { first.to >= @cut_to }

  var end = @cut_to + @piece_length
  for i, splice in @ahead {
    invariant @cut_to < end <= @cut_to + @piece_length
    invariant end == @cut_to + @piece_length or @has_splice_at(end)
    invariant every earlier in @ahead[..i] { not @cut_to < earlier.at < end }

    if @cut_to < splice.at < end { end = splice.at }
  }

  if is_end { end = min(end, limit) }
  if not @cut_to < end <= limit { return none }

  span = Span { start: @cut_to, end }
  newest = newest_at(span.start, @current, @ahead)
  roll = newest.roll
  has_splice = @ahead.any(splice => splice.touches(span))
  loss = worst_loss(span, @ahead)
  start = @next_start(newest)
  piece = Piece { span, roll, start, end: start + span.length(), has_splice, loss }

  @ends[roll] = piece.end
  (@cut_to, @current) = (span.end, newest)

  // They go oldest first, or one that had lost a tie could outlast the winner.
  passed = @ahead.find_where(splice => splice.to >= span.end) else @ahead.size
  @ahead.remove_range(0, passed)
  piece
}

// Returns where the next piece starts on its roll, if `report` names it. A length only counts for
// a roll's first piece, since after that it would leave a gap or an overlap.
fn Rolls.next_start(self, report: Report) -> Size {
  if @ends.get(report.roll) is some(end) { return end }
  if report.used is some(used) { return used }
  if report.roll == @start.roll { @start.used else 0 } else { 0 }
}

// Returns the newest of `known` and the splices at or before `position`. A tie goes to the last.
fn newest_at(position: Position, known: Report, splices: [Splice]) -> Report {
  claim result.time >= known.time
  claim every splice in splices {
    if splice.at <= position { splice.report.time <= result.time }
  }

  claim (any splice in splices { splice.at <= position and splice.report == result })
    or result == known
      and every splice in splices { splice.at > position or splice.report.time < known.time }

  var newest = known
  for splice in splices {
    if splice.at <= position and splice.report.time >= newest.time { newest = splice.report }
  }

  newest
}

fn worst_loss(span: Span, splices: [Splice]) -> Loss {
  claim is_worst_loss(result, span, splices)

  var worst = Loss.nothing
  for splice in splices {
    match splice.loss_in(span) {
      :nothing => {}
      :first_spot => worst = :first_spot
      :everything => return :everything
    }
  }

  worst
}

spec fn is_worst_loss(loss: Loss, span: Span, splices: [Splice]) -> Bool {
  (loss is :everything) == (any splice in splices { splice.loss_in(span) is :everything })
    and (loss is :nothing) == every splice in splices { splice.loss_in(span) is :nothing }
}

pub spec fn is_next_piece(piece: Piece, before: Rolls, after: Rolls) -> Bool {
  (span, report) = (piece.span, after.current)
  given = if before.has_piece_of(piece.roll) { none } else { report.used }

  // It takes up where the last piece left off, both in the run and on its roll. Only a roll's first
  // piece starts at a length that was given.
  span.start == before.cut_to
    and span.end == after.cut_to
    and not after.is_uncut()
    and piece.roll == report.roll
    and piece.start == (given else before.used_of(piece.roll))
    and piece.end == after.used_of(piece.roll)
    and piece.end - piece.start == span.end - span.start
    and span.end - span.start <= before.piece_length
    and (every other: RollId {
      other == piece.roll or after.used_of(other) == before.used_of(other)
    })
    and (every roll: RollId {
      after.has_piece_of(roll) == (roll == piece.roll or before.has_piece_of(roll))
    })
    and (every position in span.start..span.end { before.comes_from(position, report) })
    and piece.has_splice == (any splice in before.splices { splice.touches(span) })
    and is_worst_loss(piece.loss, span, before.splices)
}

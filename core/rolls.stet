// Cuts the run's foil into pieces, each from one source roll.

must not panic

import ./track { Span }
import ./units { Length, Position, RollId, max_position }

// The foil from `at` onward comes from `roll`. The joint itself is somewhere from `from` to `to`.
pub data Splice {
  at: Position,
  roll: RollId,
  from: Int,
  to: Int,
  // The foil between these may have been weighed, wound back and cut off, so the readings there
  // may be of foil that's gone. Usually `stale_to` is the smaller, and there's no such foil.
  stale_from: Int,
  stale_to: Int,
} where from <= at <= to, from <= stale_from, stale_to <= to

// Foil that only touches the splice counts, so both sides of a joint are marked.
pub fn Splice.touches(self, span: Span) -> Bool {
  claim result == (max(@from, span.start) <= min(@to, span.end))

  @from <= span.end and span.start <= @to
}

pub fn Splice.leaves_stale(self, span: Span) -> Bool {
  claim result == (@stale_from < @stale_to and @stale_from < span.end and span.start < @stale_to)

  max(@stale_from, span.start) < min(@stale_to, span.end)
}

// A span of the run, and where it lay on its roll.
pub data Piece {
  span: Span,
  roll: RollId,
  start: Size,
  end: Size,
  has_splice: Bool,
  is_stale: Bool,
}

pub type Rolls {
  pub readonly piece_length: Length where it > 0,
  pub readonly first_roll: RollId,
  // In the order that they were made, which a rollback can make differ from their order on the
  // foil.
  pub readonly splices: List<Splice> = [],
  // How many of the first splices lie wholly in foil that has been cut, and needn't be searched.
  passed: Size = 0,
  // Where the first piece starts. A splice that's made behind the run's start moves it back.
  pub readonly origin: Position = 0,
  pub readonly cut_to: Position = 0,
  // Where each roll's next piece starts. A roll that's spliced in again carries on from there.
  used: Map<RollId, Size>,
}
  claim @origin <= min(@cut_to, 0) and @passed <= @splices.size
  claim @origin == 0 or @has_splice_at(@origin)
  claim if @is_uncut() {
    every splice in @splices { splice.at >= @origin }
  }
  claim every splice in @splices[..@passed] { splice.to < @cut_to }
  claim every _, length in @used { length <= max_position + @cut_to - @origin }

pub fn Rolls.is_uncut(self) -> Bool { @cut_to == @origin }

// No piece will ever start before this.
pub spec fn Rolls.floor(self) -> Int {
  if @is_uncut() { -max_position } else { @cut_to }
}

pub spec fn Rolls.has_splice_at(self, position: Int) -> Bool {
  any splice in @splices { splice.at == position }
}

pub fn Rolls.used_of(self, roll: RollId) -> Size { @used.get(roll) else 0 }

// Whether the foil at `position` comes from `roll`. Of the splices at or before it, the newest
// decides.
pub spec fn Rolls.comes_from(self, position: Int, roll: RollId) -> Bool {
  match @splices.find_last_where(splice => splice.at <= position) {
    some(i) => @splices[i].roll == roll
    none => @first_roll == roll
  }
}

pub fn Rolls.new(piece_length: Length, roll: RollId, used: Position) -> Rolls {
  require piece_length > 0 and used >= 0

  Rolls { piece_length, first_roll: roll, used: Map.of_pairs([(roll, Size(used))]) }
}

// Returns the roll that's being unwound, as far as the splices so far say.
pub fn Rolls.newest_roll(self) -> RollId { @splices.last()?.roll else @first_roll }

pub fn Rolls.add(edit self, splice: Splice) {
  claim @splices == old @splices + [splice] and @floor() == (old self).floor()

  if @is_uncut() and splice.at < @origin { (@origin, @cut_to) = (splice.at, splice.at) }
  @splices.push(splice)
}

// Cuts the next piece, if it ends by `limit`. If the foil ends there, the last piece may be short.
pub fn Rolls.cut(edit self, limit: Position, is_end: Bool) -> Piece? {
  claim @splices == old @splices
  claim if result is none { identical(self, old self) }
  claim if result is none {
    limit - @cut_to < if is_end { 1 } else { @piece_length }
  }

  claim if result is some(piece) {
    is_next_piece(piece, old self, self) and piece.span.end <= limit
  }

  claim if result is some(piece) and piece.span.end - piece.span.start < @piece_length {
    (is_end and piece.span.end == limit) or @has_splice_at(piece.span.end)
  }

  var end = @cut_to + @piece_length
  for i in @passed..@splices.size {
    invariant @cut_to < end <= @cut_to + @piece_length
    invariant end == @cut_to + @piece_length or @has_splice_at(end)
    invariant every splice in @splices[..i] { not @cut_to < splice.at < end }

    if @cut_to < @splices[i].at < end { end = @splices[i].at }
  }

  if is_end { end = min(end, limit) }
  if not @cut_to < end <= limit { return none }

  span = Span { start: @cut_to, end }
  roll = @splices.last_where(splice => splice.at <= span.start)?.roll else @first_roll
  has_splice = @splices[@passed..].any(splice => splice.touches(span))
  is_stale = @splices[@passed..].any(splice => splice.leaves_stale(span))
  start = @used_of(roll)
  piece = Piece { span, roll, start, end: start + span.length(), has_splice, is_stale }

  @used[roll] = piece.end
  @cut_to = span.end
  while @splices.get(@passed) is some(splice) and splice.to < @cut_to { @passed += 1 }
  piece
}

pub spec fn is_next_piece(piece: Piece, before: Rolls, after: Rolls) -> Bool {
  span = piece.span

  // It takes up where the last piece left off, both in the run and on its roll.
  span.start == before.cut_to
    and span.end == after.cut_to
    and not after.is_uncut()
    and piece.start == before.used_of(piece.roll)
    and piece.end == after.used_of(piece.roll)
    and piece.end - piece.start == span.end - span.start
    and span.end - span.start <= before.piece_length
    and (every other: RollId {
      other == piece.roll or after.used_of(other) == before.used_of(other)
    })
    and (every position in span.start..span.end { before.comes_from(position, piece.roll) })
    and piece.has_splice == (any splice in before.splices { splice.touches(span) })
    and piece.is_stale == any splice in before.splices { splice.leaves_stale(span) }
}

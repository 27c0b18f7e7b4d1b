// Decides which foil is ready, and grades it lane by lane.

part of coatline

// Returns the position before which the foil can be graded, or none if that has to wait.
fn Aligner.ready_to(self) -> Position? {
  if @is_finished { return @roller.position }
  if @wound_back_at is some(time) and time >= @settled_time { return none }
  @farthest - @setup.dry_at
}

fn conditions_of(
  lane: Int,
  piece: Piece,
  recipe: NumberedRecipe,
  is_changeover: Bool,
) -> Conditions {
  proved require 0 <= lane < recipe.lanes.size

  Conditions { limits: recipe.lanes[lane], has_splice: piece.has_splice, is_changeover }
}

// `pushes` and `moves` are only for the claims.
fn segment_each(
  edit lanes: [Lane],
  piece: Piece,
  recipe: NumberedRecipe,
  is_changeover: Bool,
  setup: Setup,
  pushes: ProofOnly<List<Push>>,
  moves: ProofOnly<List<Move>>,
) -> List<Segment> {
  proved require every i, lane in lanes {
    has_pushes(lane, i, pushes) and lane.has_moves(moves) and lane.has_gauges_of(setup)
  }

  proved require every lane in lanes { lane.has_samples_from(piece.span.start) }
  proved require recipe.lanes.size == lanes.size
  claim result.size == lanes.size and every lane in lanes { lane.has_samples_from(piece.span.end) }
  claim every i, segment in result {
    is_segment_of(
      segment,
      (old lanes)[i],
      piece,
      conditions_of(i, piece, recipe, is_changeover),
      setup,
    ) and has_true_weights(segment, i, piece.span.start, piece.span.end, pushes, moves, setup)
  }

  var segments = List<Segment>()
  for i, edit lane in lanes {
    segments.push(lane.segment(piece, conditions_of(i, piece, recipe, is_changeover), setup))
  }

  segments
}

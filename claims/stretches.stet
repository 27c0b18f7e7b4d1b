// Says, for claims, what `Aligner.next_stretch` promises of a stretch.

part of coatline

spec fn Stretch.run_end(self) -> Int { @run_start + @end - @start }

spec fn Stretch.is_at(self, piece: Piece) -> Bool {
  @roll == piece.roll
    and @start == piece.start
    and @end == piece.end
    and @run_start == piece.span.start
}

spec fn has_weight(segment: Segment) -> Bool {
  segment.bare is not none or segment.wet is not none or segment.dry is not none
}

// Settles the line's moves once no push may trail them any longer.

part of coatline

// Settles each move that was over by `time`.
fn Aligner.settle(edit self, time: Int) {
  claim @settled_time == old @settled_time or @settled_time <= time
  claim every move in @unsettled.items() { move.to_time > time }

  while @unsettled.first() is some(first) and first.to_time <= time { @settle_first() }
}

fn Aligner.settle_first(edit self) {
  proved require @unsettled.size > 0
  claim @settled_time == (old @unsettled)[0].to_time

  move = @unsettled.pop_front() else never
  place_in_each(edit @lanes, move)
  @splicer.place(move, edit @rolls)
  if @setup.coater_at is some(coater_at) { @coater.place(move, coater_at, edit @schedule) }
  @trail.add(move)
  @settled_time = move.to_time
  @farthest = max(@farthest, move.to)
  @settled = proof_only(@settled + [move])

  // The changes that were placed before stay true, and so are those that this move placed.
  spec earlier = old @schedule.placements
  prove every placement in earlier { @is_pushed_change(placement) }
  prove every placement in @schedule.placements[earlier.size..] {
    @changes.has(placement.change)
      and placement.change.time < @settled_time
      and @is_where_made(placement)
  }
}

fn loss_in_first_hundred(start: Int, end: Int) -> Loss? {
  (try CutOff.between(start, end)).loss_in(Span { start: 0, end: 100 })
}

test loss_in_first_hundred {
  50, 50   => none
  50, 49   => none
  -50, 0   => :nothing
  100, 150 => :nothing
  -50, 1   => :first_spot
  0, 1     => :first_spot
  -50, 2   => :everything
  50, 51   => :everything
  99, 150  => :everything
}

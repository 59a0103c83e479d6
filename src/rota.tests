test "each cousin carries for three quarters of the loop, and thanks the gap for over two seconds" {
  rota = Rota.of([:lower_inner, :upper_outer, :lower_outer, :upper_inner]) else panic("they differ")
  cousin = each(Corner.all)
  duties = List.filled_by(frames, frame => rota.duty(cousin, frame))
  expect duties.count(duty => duty == :carrying) == 720
  expect duties.count(duty => duty == :thanking) == 24
}

expect Rota.of([:lower_inner, :upper_outer, :lower_inner, :upper_inner]) is none

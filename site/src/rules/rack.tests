fn rack_for(ahead: [Town]) -> Rack {
  var rack = Rack()
  for hole in 0..hole_count { rack.free(hole, ahead) }
  rack
}

test "a freed hole skips the stops that have one" {
  var rack = rack_for([:tarn, :ravenby, :crewdon, :ashwick, :lydport, :kingsmere])
  rack.free(0, [:ravenby, :crewdon, :ashwick, :lydport, :kingsmere])
  expect rack.labels == [Town.lydport, Town.ravenby, Town.crewdon, Town.ashwick]
}

test "a short route leaves some holes spare" {
  expect rack_for([:tarn, :ravenby]).labels == [Town.tarn, Town.ravenby, none, none]
}

test "a stop gets its hole back if it's still the next to lack one" {
  var rack = rack_for([:tarn, :ravenby])
  rack.free(0, [:ravenby, :tarn])
  expect rack.hole_for(:tarn) == 0
}

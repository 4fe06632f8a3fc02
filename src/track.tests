import ./sightings { sighting }

test "a new name or new roles start the count of steady samples again" {
  var track = Track.new(sighting("loader"))
  track.observe(Rules {}, sighting("loader"), 1s)
  track.observe(Rules {}, sighting("loader", :nice(5)), 1s)
  expect track.settling.steady_samples == 3

  track.observe(Rules {}, sighting("Render"), 1s)
  track.observe(Rules {}, sighting("loader"), 1s)
  expect track.settling.steady_samples == 1

  track.observe(Rules {}, Sighting { ..sighting("loader"), roles: ["main", "gpu"] }, 1s)
  expect track.settling.steady_samples == 1
}

import ../rules/fixtures { site_with, straight_rig }
import ../rules/geometry { point }

test "each of the six tyres leaves a rut" {
  var trail = Trail(site_with([]))
  trail.follow(straight_rig)
  trail.follow(Rig { ..straight_rig, axle: point(-1.0, 0.0) })
  ends = trail.ruts.map(rut => "{F64(rut.to.x).to_fixed(1)} {F64(rut.to.y).to_fixed(1)}")
  expect ends == ["1.8 0.9", "1.8 -0.9", "-1.0 0.9", "-1.0 -0.9", "-6.1 1.1", "-6.1 -1.1"]
  expect trail.ruts.all(rut => (rut.from.x - rut.to.x).is_near(1, 0.001))
}

test "a very long trail loses its oldest part" {
  var trail = Trail(site_with([]))
  for meters in 1..=5000 {
    trail.follow(Rig { ..straight_rig, axle: point(F64(meters), 0.0) })
  }

  expect (trail.marks[0].axle.x, trail.marks.size, trail.ruts.size) == (1001.0, 4000, 6 * 3999)
}

test "every rut lies in a patch, even after the oldest have gone" {
  set_time_limit(2m)
  var trail = Trail(site_with([])), rig = straight_rig
  for step in 0..each(0, 15, 1000, 45_000) {
    rig = rig.rolled(step / 300 * 97 % 1000 - 500, :forward)
    trail.follow(rig)
  }

  patches = trail.patches()
  for index, rut in trail.ruts {
    expect patches[index / 60 * 3..][..3].any(
      patch => [rut.from, rut.to].all(
        end => end.to_f64().max(patch.low).min(patch.high) == end.to_f64()
      )
    )
  }

  expect patches.all(patch => (patch.high - patch.low).length() < 8.0)
}

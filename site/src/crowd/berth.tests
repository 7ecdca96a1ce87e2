import ../rules/geometry { Point, point }
import ../rules/rig { max_fold }

fn room_after_stepping_clear(rig: Rig, place: Point) -> F64 {
  cleared = Berth(rig).clear_of(place.to_f32()).to_f64()
  min(rig.car().distance_to(cleared), rig.caravan().distance_to(cleared))
}

fn posed(heading: u8, fold: i8) -> Rig {
  Rig { axle: point(50.0, -30.0), heading: F64(heading), fold: F64(fold) / 128.0 * max_fold }
}

test "wherever someone stands, one step takes them clear of the rig" (heading: u8, fold: i8) {
  rig = posed(heading, fold)
  for x in -45..=45 {
    for y in -45..=45 {
      expect room_after_stepping_clear(rig, rig.axle + point(F64(x), F64(y)) / 5.0) > 0.4
    }
  }
}

test "that holds for someone who's right in line with the caravan" (
  heading: u8,
  fold: i8,
  ahead: i8,
) {
  rig = posed(heading, fold)
  expect room_after_stepping_clear(rig, rig.caravan().place(F64(ahead) / 10.0, 0.0)) > 0.4
}

test "someone who's already clear stays put" (heading: u8, fold: i8, behind: u8) {
  rig = posed(heading, fold)
  place = rig.caravan().place(-4.0 - F64(behind) / 10.0, 0.0).to_f32()
  expect Berth(rig).clear_of(place) == place
}

// How someone who's good at this would steer.
import ./rig { Rig, Wheel, full_lock, overhang, steering_ratio, tow_length, wheelbase }

// The fold closes in on the one that's wanted over about this many meters.
const settling_distance = 1.6

// The wheel that eases a reversing rig toward a fold, and then holds it there.
pub fn wheel_for_fold(rig: Rig, wanted: F64) -> Wheel {
  unfolding = rig.fold.sin() / tow_length + (rig.fold - wanted) / settling_distance
  curvature = unfolding / (1.0 + overhang * rig.fold.cos() / tow_length)
  degrees = (curvature * wheelbase).atan().to_degrees() * steering_ratio
  degrees.round().to_int_clamped(-full_lock, full_lock)
}

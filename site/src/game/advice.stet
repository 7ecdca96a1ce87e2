// The advice is unwanted, but it's sound: it leads back to the perfect reverse.
import ../rules/curve { Curve }
import ../rules/drive { Drive }
import ../rules/rig { Wheel, tow_length }
import ../rules/steering

// The adviser aims the caravan at the place that's this many steps farther along the route.
const steps_ahead = 230

// The wheel is near enough if it's within this many degrees.
const tolerance = 25

pub type Advice = left_hand_down | right_hand_down | keep_coming | pull_forward

pub fn advice_for(drive: Drive) -> Advice {
  // Advice is about reversing, whichever way the crowd is looking.
  behind = Curve(drive.site.field, drive.rig, drive.wheel, :reverse)
  if behind.outcome == :parked { return :keep_coming }
  is_blocked = behind.end() == drive.rig
  if is_blocked or drive.rig.fold.abs() > 1.1 { return :pull_forward }
  error = best_wheel(drive) - drive.wheel
  if error.abs() <= tolerance { return :keep_coming }
  if error < 0 { :left_hand_down } else { :right_hand_down }
}

fn best_wheel(drive: Drive) -> Wheel {
  line = drive.site.route().map(rig => rig.caravan_axle())
  axle = drive.rig.caravan_axle()
  var nearest = 0
  for index, place in line {
    if (place - axle).length() < (line[nearest] - axle).length() { nearest = index }
  }

  // This is the curvature of the circle that takes the caravan's axle to the place that's aimed at.
  aim = (line.get(nearest + steps_ahead) else drive.site.field.pitch.place(-4.0, 0.0)) - axle
  curvature = 2.0 * drive.rig.caravan().forward.cross(aim) / max(aim.length_squared(), 1.0)

  // A fold takes time to build up, so this asks for a little more than the circle needs.
  steering.wheel_for_fold(drive.rig, (curvature * tow_length * 1.3).clamp(-0.7, 0.7))
}

// The rig is a car and the caravan that it tows. No tyre ever slides sideways, and all the swinging
// and jackknifing follows from that.
import ./geometry { Point, Rectangle, direction }

pub const car_length = 4.4
pub const car_width = 1.8
pub const wheelbase = 2.8
pub const caravan_length = 5.4
pub const caravan_width = 2.3

// The tow ball is this far behind the car's rear axle.
pub const overhang = 1.1

// The caravan's front wall and its axle are this far behind the tow ball.
pub const drawbar = 1.2
pub const tow_length = 4.0

// The rig has jackknifed when it's folded by this many radians, which is 80 degrees.
pub const max_fold = 1.4

// The rig always moves in steps of this length, so that a forecast can take the very same steps.
pub const step_length = 0.03

pub const full_lock = 540
pub const steering_ratio = 18.0

// How far the steering wheel is turned clockwise, in degrees. Left hand down is negative.
pub type Wheel = Int where -full_lock <= it <= full_lock

pub table Gear | travel: F64 {
  reverse      | -step_length
  forward      | step_length
}

// `axle` is the middle of the car's rear axle. `fold` is how far the car points clockwise of the
// caravan.
pub data Rig { axle: Point, heading: F64, fold: F64 = 0.0 }

// Where one step takes the rig, if nothing is in the way.
pub fn Rig.rolled(self, wheel: Wheel, gear: Gear) -> Rig {
  car_turn = gear.travel * tyre_angle(wheel).tan() / wheelbase
  caravan_turn = (gear.travel * @fold.sin() - overhang * car_turn * @fold.cos()) / tow_length
  Rig {
    axle: @axle + direction(@heading + car_turn / 2.0) * gear.travel,
    heading: @heading + car_turn,
    fold: @fold + car_turn - caravan_turn,
  }
}

pub fn tyre_angle(wheel: Wheel) -> F64 { (F64(wheel) / steering_ratio).to_radians() }

pub fn Rig.is_jackknifed(self) -> Bool { @fold.abs() > max_fold }

pub fn Rig.tow_ball(self) -> Point { @axle - direction(@heading) * overhang }

pub fn Rig.caravan_axle(self) -> Point { @tow_ball() - direction(@heading - @fold) * tow_length }

pub fn Rig.car(self) -> Rectangle {
  forward = direction(@heading)
  Rectangle {
    center: @axle + forward * (wheelbase / 2.0),
    forward,
    length: car_length,
    width: car_width,
  }
}

pub fn Rig.caravan(self) -> Rectangle {
  forward = direction(@heading - @fold)
  center = @tow_ball() - forward * (drawbar + caravan_length / 2.0)
  Rectangle { center, forward, length: caravan_length, width: caravan_width }
}

pub fn Rig.corners(self) -> List<Point> { @car().corners()[..] + @caravan().corners() }

// The cars and the caravans of rigs that are `spacing` apart in the list, and of the last one.
pub fn footprints(rigs: [Rig], spacing: Size) -> List<Rectangle> {
  var bodies = List<Rectangle>()
  for index, rig in rigs {
    if index % spacing == 0 or index == rigs.size - 1 { bodies.extend([rig.car(), rig.caravan()]) }
  }

  bodies
}

// The record of where the rig has been.
import shading { Vec2 }
import ../rules/geometry { Point }
import ../rules/rig { Rig, wheelbase }
import ../rules/site { Site }

const mark_spacing = 0.3

// Only the last 1,200 meters are kept, so that a long struggle doesn't slow the page.
const most_marks = 4000

// Each mark adds a rut for each tyre: two for each of the car's axles, and two for the caravan's.
const ruts_per_mark = 6

// A patch is about 3 meters long, so that it hugs the tracks round a bend.
const marks_per_patch = 10

// A dash of chalk and the gap after it take this many steps, which is about a meter.
const steps_per_dash = 36

// A short piece of a line on the ground.
pub data Dash { from: Vec2, to: Vec2 }

// An upright box on the ground, by two opposite corners.
pub data Patch { low: Point, high: Point }

// `marks` are places where the rig has stood, and `ruts` join up its tyres between them. `chalk` is
// the line that the caravan takes in the perfect reverse.
pub type Trail {
  pub readonly marks: List<Rig>,
  pub readonly ruts: List<Dash> = [],
  pub readonly chalk: List<Dash>,
} where marks.size >= 1

pub fn Trail.new(site: Site) -> Trail {
  line = site.route().map(rig => rig.caravan_axle().to_f32())
  chalk = line.chunks(steps_per_dash).map(part => Dash { from: part[0], to: part[part.size / 2] })
  Trail { marks: [site.start], chalk }
}

pub fn Trail.follow(edit self, rig: Rig) {
  last = @marks[@marks.size - 1]
  if (rig.axle - last.axle).length() < mark_spacing { return }
  (before, after) = (tyres_of(last), tyres_of(rig))
  for index, tyre in after {
    @ruts.push(Dash { from: before[index].to_f32(), to: tyre.to_f32() })
  }

  @marks.push(rig)
  if @marks.size > most_marks {
    @marks.remove_range(0, 1)
    @ruts.remove_range(0, ruts_per_mark)
  }
}

// Small boxes that hold all the ruts. Each has one axle's ruts, for a few marks.
pub fn Trail.patches(self) -> List<Patch> {
  var patches = List<Patch>()
  for stretch in @ruts.chunks(marks_per_patch * ruts_per_mark) {
    // `first` is where an axle's pair of ruts comes among a mark's.
    for first in 0..ruts_per_mark by 2 {
      var low = stretch[first].from.min(stretch[first + 1].from)
      var high = stretch[first].from.max(stretch[first + 1].from)
      for index in first..stretch.size by ruts_per_mark {
        low = low.min(stretch[index].to).min(stretch[index + 1].to)
        high = high.max(stretch[index].to).max(stretch[index + 1].to)
      }

      patches.push(Patch { low: low.to_f64(), high: high.to_f64() })
    }
  }

  patches
}

// They're in pairs, from the front axle to the caravan's.
fn tyres_of(rig: Rig) -> [Point; ruts_per_mark] {
  (car, ahead, aside) = (rig.car(), wheelbase / 2.0, 0.86)
  half_axle = rig.caravan().forward.perpendicular() * 1.08
  [
    car.place(ahead, aside),
    car.place(ahead, -aside),
    car.place(-ahead, aside),
    car.place(-ahead, -aside),
    rig.caravan_axle() + half_axle,
    rig.caravan_axle() - half_axle,
  ]
}

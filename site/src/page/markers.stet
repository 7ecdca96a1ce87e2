// Words that float over places in the field.
import ../game/chatter { Remark }
import ../rules/geometry { Point, point }
import ./play

// Where a place shows, in percentages of the window's width and height.
fn on_screen(place: Point) -> Point { play.tour.game.camera.in_window(place, play.aspect) * 100.0 }

// While the pitch is out of sight or nearly so, this points to it from near the window's edge.
pub view FlagPointer() {
  live pitch = play.tour.game.drive.site.field.pitch.center
  live meters = (@pitch - play.tour.game.drive.rig.caravan().center).length()
  live from_middle = on_screen(@pitch) - 50.0

  if @from_middle.max_abs_component() > 43.0 {
    // It keeps to an oval, which misses the signs and the dashboard.
    at = @from_middle / (@from_middle / point(41.0, 26.0)).length() + 50.0
    degrees = @from_middle.y.atan2(@from_middle.x * play.aspect).to_degrees()
    <div class="flag-pointer" style.left="{at.x}%" style.top="{at.y}%">
      <i style.rotate="{degrees + 45.0}deg"></i>
      <span>"Flag {@meters.to_fixed(0)} m"</span>
    </div>
  }
}

pub view Remarks() {
  live remarks = play.tour.game.chatter.remarks

  for remark in @remarks { <Bubble remark={remark}/> }
}

view Bubble(remark: Remark) {
  live at = on_screen(remark.at)

  <q
    class="bubble"
    class.advice={remark.topic is :advice(_)}
    class.pained={remark.topic is :wince | :bump(_)}
    style.left="{@at.x}%"
    style.top="{@at.y}%"
  >
    {remark.words}
  </q>
}

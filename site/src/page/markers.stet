// Words that float over places in the field.
import ../game/chatter { Remark }
import ../game/pointer { pointer_in }
import ./frames
import ./play

pub view FlagPointer() {
  live pitch = play.tour.game.drive.site.field.pitch.center
  live meters = (@pitch - play.tour.game.drive.rig.caravan().center).length()
  live pointer = pointer_in(play.tour.game)

  if @pointer is some(pointer) {
    at = pointer.area.center()
    <div class="flag-pointer" style.left="{at.x}px" style.top="{at.y}px">
      <i style.rotate="{pointer.degrees + 45.0}deg"></i>
      <span>"Flag {@meters.to_fixed(0)} m"</span>
    </div>
  }
}

pub view Remarks() {
  live remarks = play.tour.game.chatter.remarks

  for remark in @remarks { <Bubble remark={remark}/> }
}

// A remark is hidden, to be measured, until there's room for its bubble.
view Bubble(remark: Remark) {
  live speaker = frames.bubbles.showing(remark)?.speaker
  live at = play.tour.game.viewport().pixel_of(@speaker else remark.at)

  <q
    id="remark-{remark.id}"
    class="remark"
    class.bubble={@speaker is not none}
    class.advice={remark.topic is :advice(_)}
    class.pained={remark.topic is :wince | :bump(_)}
    style.left="{@at.x}px"
    style.top="{@at.y}px"
  >
    {remark.words}
  </q>
}

// The wheel and the pedals. A sideways drag on any of them steers, so one thumb can do it all.
import ../game/driver { Control }
import ../rules/rig { full_lock }
import ./double_click
import ./focus
import ./play

const degrees_per_pixel = 1.4

var pointers_down = Set<Int>()

fn is_for_driving(event: PointerEvent) -> Bool {
  event.button == 0 and not double_click.is_second_half(event)
}

fn press(event: PointerEvent, pedal: Control?) {
  if not is_for_driving(event) { return }
  @pointers_down.add(event.id)
  focus.leave_toolbar()
  play.take_wheel()
  if pedal is some(control) { play.hold(:pointer(event.id), control) }
}

pub fn press_crowd(event: PointerEvent) {
  press(event, none)
  if is_for_driving(event) { play.hold(:crowd(event.id), :reverse) }
}

pub fn drag(event: PointerEvent) {
  if not @pointers_down.has(event.id) { return }
  focus.leave_toolbar()
  play.turn_by(event.dx * degrees_per_pixel)
}

// The whole page listens for this, since the verdict may have replaced the pedal that was pressed.
pub fn lift(event: PointerEvent) {
  @pointers_down.swap_remove(event.id)
  play.release(:pointer(event.id))
  play.release(:crowd(event.id))
}

// A pointer that's still down no longer steers.
pub fn let_go() { @pointers_down.clear() }

pub view Dashboard() {
  live hint = play.tour.game.hint()

  <footer class="dashboard">
    if @hint is some(hint) { <p class="hint" role="status">{hint.words}</p> }
    <div class="controls">
      <Pedal control={:forward} label="Forward" key_cap="↑"/>
      <SteeringWheel/>
      <Pedal control={:reverse} label="Reverse" key_cap="↓"/>
    </div>
  </footer>
}

view Pedal(control: Control, label: Str, key_cap: Str) {
  live is_held = play.tour.game.is_lit(control)

  <button
    class="pedal"
    class.held={@is_held}
    aria-label={label}
    on.pointerdown={press(event, control)}
    on.pointermove={drag(event)}
  >
    "{key_cap} {label}"
  </button>
}

view SteeringWheel() {
  live degrees = play.tour.game.drive.wheel

  <div
    class="wheel"
    role="slider"
    tabindex="0"
    aria-label="Steering wheel"
    aria-valuemin={-full_lock}
    aria-valuemax={full_lock}
    aria-valuenow={@degrees}
    on.pointerdown={press(event, none)}
    on.pointermove={drag(event)}
  >
    <svg viewBox="-50 -50 100 100" aria-hidden="true" style.rotate="{@degrees}deg">
      <path class="spokes" d="M-40 -3 L0 0 L40 -3 M0 0 V40"/>
      <circle class="rim" r="40"/>
      <circle class="hub" r="11"/>
      <path class="top" d="M0 -46 V-34"/>
    </svg>
  </div>
}

// Which device is chosen, and the drag that's under way.
import ./proposing
import ./rules/changes
import ./rules/gear { Id }
import ./rules/layout { Mounted, Spot }
import ./store

// A pointer that stays within this many pixels of where it was pressed is only clicking.
const most_slip = 4.0

// `grip` is how many units below the device's top the pointer took hold of it. `click_at` is where
// that was in the window, until the pointer has gone too far for a click.
pub data Drag {
  item: Mounted,
  pointer: Int,
  grip: F64,
  click_at: (F64, F64)?,
  target: Spot,
  is_refused: Bool = false,
}

var chosen_id: Id? = none
pub var drag: Drag? = none

pub live chosen: Mounted? = if @chosen_id is some(id) {
  store.planned.layout.mounted.get(id)
} else {
  none
}

pub fn choose(id: Id?) { @chosen_id = id }

pub fn grab(item: Mounted, press: PointerEvent, grip: F64) {
  if @drag is some(held) and held.pointer != press.id { return }
  @chosen_id = item.device.id
  if proposing.propose.running { return }
  click_at = (press.client_x, press.client_y)
  @drag = Drag { item, pointer: press.id, grip, click_at, target: item.spot }
}

// `height` is that of the pointer above the bottom of the rack, in units.
pub fn drag_to(motion: PointerEvent, height: F64) {
  var held = @drag else return
  if motion.id != held.pointer { return }
  if held.click_at.take() is some((x, y)) {
    if max((motion.client_x - x).abs(), (motion.client_y - y).abs()) <= most_slip { return }
    @drag = held
  }

  size = held.item.device.height
  unit = (height + held.grip - F64(size - 1)).round()
    .to_int_clamped(1, store.saved.rack.units - size + 1)
  if unit == held.target.unit { return }

  held.target.unit = unit
  moved = some(changes.apply(store.saved, :move(held.item.device.id, held.target))) catch _ { none }
  held.is_refused = moved is none and held.target != held.item.spot
  store.show(moved)
  @drag = held
}

pub fn release(pointer: Int) {
  held = @drag else return
  if pointer != held.pointer { return }
  cancel()
  if held.target != held.item.spot { store.change(:move(held.item.device.id, held.target)) }
}

pub fn cancel() {
  if @drag.take() is not none { store.show(none) }
}

// Escape ends a drag, or else lets go of the chosen device.
pub fn escape() {
  if @drag is none { @chosen_id = none } else { cancel() }
}

// An Undo, or another tab, may change the rack in the middle of a drag.
task cancel_outdated_drag {
  restart on store.saved
  cancel()
}

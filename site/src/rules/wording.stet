// How a plan is put into words.
import ./layout { Mounted }

pub fn position(item: Mounted) -> Text {
  units = if item.device.height == 1 {
    "U{item.spot.unit}"
  } else {
    "U{item.spot.unit}–{item.top()}"
  }

  "{units} {item.spot.face.name}"
}

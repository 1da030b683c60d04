// Runs the search a slice at a time, so that the person can watch it and stop it.
import widgets/toasts
import ./rules/search { Search }
import ./store

const steps_per_device = 500
const most_steps_per_frame = 80
const time_per_frame = 40ms

pub var percent_done = 0
var is_stopping = false

// Whether to disturb what's built as little as possible.
pub var is_gentle = true

pub action propose() {
  skip if running

  (@percent_done, @is_stopping) = (0, false)
  start = store.saved
  var search = Search(
    start,
    Random.below(1 << 30),
    start.devices.size * steps_per_device,
    is_gentle: @is_gentle,
  )
  while not search.is_done() and not @is_stopping {
    advance(edit search)
    @percent_done = search.steps_taken * 100 / search.steps
    store.show(start.with_placements(search.best_plan().placements()))
    _ = await Window.next_frame()

    // What it has found is for a rack that no longer exists.
    if store.saved != start {
      return toasts.show("The search stopped, because the rack was changed.")
    }
  }

  finish(search)
}

pub fn set_gentle(is_wanted: Bool) { @is_gentle = is_wanted }

// Ends the search with the best that it has found so far.
pub fn stop_early() { @is_stopping = true }

fn advance(edit search: Search) {
  began = Clock.monotonic()
  for _ in 0..most_steps_per_frame {
    search.step()
    if Clock.monotonic() - began > time_per_frame { return }
  }
}

fn finish(search: Search) {
  store.show(none)
  if not search.has_improved() { return toasts.show("No better layout was found.") }

  best = search.best_plan()
  store.change(:arrange(best.placements()))
  toasts.show(
    "Here's a new layout, with {best.wiring.missing().with_noun("cable", "cables")} to buy.",
    kind: :success,
  )
}

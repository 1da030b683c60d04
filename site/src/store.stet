// The saved project, its history, and the plan that the page is showing.
import storage
import extra/undo
import widgets/toasts
import ./rules/changes { Change, Refused }
import ./rules/gear { CableLength, Color, Id }
import ./rules/paperwork
import ./rules/plan { Plan }
import ./rules/project { Project }
import ./rules/sample

var history = undo.History<Project>.new(max_steps: 200)

// A drag or a search shows its work here. That's saved only if a change is made on top of it.
var preview: Project? = none

// Earlier versions saved the rack here. It's only read, and stands in until `slot` has one.
live older_slot = storage.slot("rack", sample.basement(), from_text: project.from_json)

// A browser that's killed can lose a minute of saves in any area but `:unsent`.
live slot = storage.slot(
  "rack",
  @older_slot.value,
  from_text: project.from_json,
  area: :unsent,
  on.outside_change: forget(),
)

pub live saved = @slot.value
pub live is_sample = @saved.devices == sample.basement().devices
pub live is_unreadable = @slot.is_unreadable or (@slot.found is none and @older_slot.is_unreadable)
pub live system = @saved.system
pub live planned = Plan.of(@preview else @saved)
pub live entries = paperwork.entries(@planned, @system, @saved.built)
pub live can_undo = @history.can_undo()
pub live can_redo = @history.can_redo()

// Changes the rack as the person sees it. Returns the reason if that's refused.
pub fn attempt(wanted: Change) -> Text? {
  shown = @preview
  save(stored => changes.apply(shown else stored, wanted))
}

// Corrects a row of cables in the rack as it's saved, and so without the moves of any search that's
// under way. Returns the reason if that's refused.
pub fn correct(row: Id, length: CableLength, color: Color) -> Text? {
  save(stored => changes.correct(stored, row, length, color))
}

fn save(changed: fn(Project) -> Project fails Refused) -> Text? {
  before = @slot.change(it => {
    after = changed(it)
    replace(edit it, after)
  }) catch refused {
    return refused.reason
  }

  if before != @saved { @history.record(before) }
  @preview = none
  none
}

// Makes a change, or tells the person why it can't be made.
pub fn change(wanted: Change) {
  if attempt(wanted) is some(reason) { toasts.show(reason, kind: :warning) }
}

pub fn replace_with(other: Project) {
  if other != @saved { @history.record(@saved) }
  @slot.set(other)
  @preview = none
}

// What's in the browser's storage, whether or not it can be read.
pub fn stored_text() -> Text? {
  Storage.get(:unsent, "rack") else Storage.get(:local, "rack")
}

pub fn show(unsaved: Project?) { @preview = unsaved }

pub fn go_back() {
  var earlier = copy @saved
  if @history.undo(edit earlier) { @slot.set(earlier) }
  @preview = none
}

pub fn go_forward() {
  var later = copy @saved
  if @history.redo(edit later) { @slot.set(later) }
  @preview = none
}

// Another tab has saved, and an Undo here would erase its work.
fn forget() {
  @history.clear()
  @preview = none
}

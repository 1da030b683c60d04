// What can be done to the project as a whole.
import browser
import icons { Icon }
import json
import uploads
import widgets/dialog
import widgets/menus
import widgets/toasts
import ../handling
import ../rules/measure { System }
import ../rules/project { Project }
import ../rules/sample
import ../rules/settling
import ../store

pub view Toolbar() {
  <button
    class="ghost icon"
    aria-label="Undo"
    data-tip="Undo"
    disabled={not store.can_undo}
    on.click={store.go_back()}
  >
    <Icon name={icons.undo_2}/>
  </button>
  <button
    class="ghost icon"
    aria-label="Redo"
    data-tip="Redo"
    disabled={not store.can_redo}
    on.click={store.go_forward()}
  >
    <Icon name={icons.redo_2}/>
  </button>
  <uploads.FileButton
    class="ghost icon"
    aria-label="Open a file"
    data-tip="Open a file"
    accept=".json"
    multiple={false}
    on.files={for file in value { open_file(file) }}
  >
    <Icon name={icons.folder_open}/>
  </uploads.FileButton>
  <MoreMenu/>
}

view MoreMenu() {
  <menus.Menu class="ghost icon" aria-label="More">
    view label() { <Icon name={icons.ellipsis}/> }
    <menus.MenuItem on.click={Files.download(File([json.encode(store.saved)], "rack.json"))}>
      "Save to a file"
    </menus.MenuItem>
    <menus.MenuItem on.click={start_afresh(sample.blank())}>"Start an empty rack"</menus.MenuItem>
    <menus.MenuItem on.click={start_afresh(sample.basement())}>
      "Load the sample rack"
    </menus.MenuItem>
    <hr/>
    for system in System.all {
      <menus.RadioItem
        checked={store.system == system}
        on.click={store.change(:set_system(system))}
      >
        {system.label}
      </menus.RadioItem>
    }
  </menus.Menu>
}

pub view UnreadableNotice() {
  <p class="alert danger">
    "The rack that was last saved in this browser can't be read, and isn't the one shown here. "
    "Any change will replace it. "
    <button on.click={Files.download(File([store.stored_text() else return], "rack.json"))}>
      "Save that one to a file"
    </button>
  </p>
}

pub fn start_afresh(fresh: Project) { start_from(Project { ..fresh, system: store.system }) }

action start_from(other: Project) {
  skip if running

  has_work = store.saved != sample.basement() and store.saved != sample.blank()
  detail =
    "Undo can bring it back, but only for a while. To be sure of it, save it to a file first."
  if has_work
      and not await dialog.confirm("Replace this rack?", detail: detail, accept: "Replace") {
    return
  }

  handling.choose(none)
  store.replace_with(other)
}

action open_file(file: File) {
  queue if running

  text = await Files.read_text(file) else ""
  opened = project.from_json(text)
    else return toasts.show("That isn't a rack that this page saved.", kind: :error)
  start_from(settling.settle(opened))
}

// A planner for a home server rack. The rules are in rules/, and the views in drawing/ and
// screens/.
import icons { Icon }
import widgets/dialog
import widgets/shortcuts { Command }
import widgets/tabs
import widgets/toasts
import widgets/tooltips
import ./handling
import ./screens/cables_screen { CablesScreen }
import ./screens/connections_screen { ConnectionsScreen }
import ./screens/devices_screen { DevicesScreen }
import ./screens/dialogs { OpenDialog }
import ./screens/layout_screen { LayoutScreen }
import ./screens/paperwork_screen { PaperworkScreen }
import ./screens/power_screen { PowerScreen }
import ./screens/toolbar { Toolbar, UnreadableNotice }
import ./store

table Screen  | title: Str {
  layout      | "Layout"
  devices     | "Devices"
  connections | "Connections"
  cables      | "Cables"
  power       | "Power"
  paperwork   | "Labels and shopping"
}

type Shortcut = undo | redo | escape

const commands = [
  Command { id: Shortcut.undo, label: "Undo", keys: "mod+z" },
  Command { id: Shortcut.redo, label: "Redo", keys: "mod+shift+z" },
  Command { id: Shortcut.escape, label: "Let go", keys: "escape" },
]

view Page() {
  var screen = Screen.layout
  var listener = shortcuts.Listener()

  <div
    class="app"
    on.keydown={if @listener.press(event, commands) is some(shortcut) { run(shortcut) }}
  >
    <header>
      <h1><Icon name={icons.server}/>"Basement Rack Layout"</h1>
      <tabs.Tabs
        id="screens"
        aria-label="Screens"
        items={Screen.all}
        selected={@screen}
        on.select={
          handling.cancel()
          @screen = value
        }
      >
        view label(tab) { {tab.title} }
      </tabs.Tabs>
      <div class="tools"><Toolbar/></div>
    </header>
    <main>
      if store.is_unreadable { <UnreadableNotice/> }
      <tabs.Panel id="screens">
        match @screen {
          :layout => <LayoutScreen/>
          :devices => <DevicesScreen/>
          :connections => <ConnectionsScreen/>
          :cables => <CablesScreen/>
          :power => <PowerScreen/>
          :paperwork => <PaperworkScreen/>
        }
      </tabs.Panel>
    </main>
    <OpenDialog/>
    <dialog.ConfirmDialog/>
    <toasts.ToastList/>
    <tooltips.Tooltips/>
  </div>
}

fn run(shortcut: Shortcut) {
  match shortcut {
    :undo => store.go_back()
    :redo => store.go_forward()
    :escape => handling.escape()
  }
}

// The main screen: the drawings, and beside them how good the plan is.
import icons { Icon }
import ../drawing/wall { Wall }
import ../handling
import ../proposing
import ../rules/presets { Preset }
import ../rules/sample
import ../store
import ./devices_screen { AddMenu }
import ./inspector { Inspector }
import ./summary { CircuitMeter, Figures, Warnings }
import ./toolbar

pub view LayoutScreen() {
  <div class="workbench">
    <div class="sidebar">
      <section class="verdict card stack" aria-label="Summary">
        <ProposeButton/>
        if store.saved.built is not none {
          <label>
            <input
              type="checkbox"
              checked={proposing.is_gentle}
              disabled={proposing.propose.running}
              on.change={proposing.set_gentle(checked)}
            />
            "Disturb as little as possible"
          </label>
        }
        <Figures/>
        for circuit in store.saved.circuits { <CircuitMeter circuit={circuit}/> }
      </section>
      <div class="details stack">
        <Warnings/>
        if handling.chosen is some(item) {
          <Inspector item={item} key={item.device.id}/>
        } else {
          <Guide/>
        }
      </div>
    </div>
    <div class="drawings"><Wall planned={store.planned} entries={store.entries}/></div>
  </div>
}

view Guide() {
  <ol class="guide">
    <li><strong>"List what you have"</strong>" under Devices, Connections, Cables and Power."</li>
    <li>
      <strong>"Propose a layout"</strong>" to bring the weight down and make your cables reach."
    </li>
    <li>
      <strong>"Click a device"</strong>
      " to see its cables or bolt it down. Drag the others, or propose again around the bolted ones."
    </li>
    <li><strong>"Print"</strong>" the labels and the shopping list."</li>
  </ol>
  if store.is_sample {
    <p class="invitation">
      "This is a sample rack."
      <button on.click={toolbar.start_afresh(sample.blank())}>"Start your own"</button>
    </p>
  } else if store.saved.devices.is_empty() {
    <div class="invitation">
      "The rack is empty." <AddMenu title="Add a device" choices={Preset.all}/>
    </div>
  }
}

view ProposeButton() {
  live is_running = proposing.propose.running

  // The second click of a double click mustn't stop the search that the first one began.
  fn press(clicks: Int) {
    if not @is_running { proposing.propose() } else if clicks < 2 { proposing.stop_early() }
  }

  <button
    class="primary"
    disabled={store.saved.devices.is_empty()}
    on.click={press(event.click_count)}
  >
    if @is_running {
      <progress aria-hidden="true" max="100" value={proposing.percent_done}></progress>
      "Stop searching"
    } else {
      <Icon name={icons.wand_sparkles}/>
      "Propose a layout"
    }
  </button>
}

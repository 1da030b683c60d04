// The main screen: the drawings, and beside them how good the plan is.
import icons { Icon }
import page
import ../drawing/wall { Wall }
import ../handling
import ../proposing
import ../rules/presets { Preset }
import ../rules/sample
import ../store
import ./devices_screen { AddMenu }
import ./inspector { Inspector }
import ./summary { CircuitMeter, Figures, Warnings }
import ./toolbar

// The drawings mustn't jump under the pointer. So the page's height doesn't depend on what's
// chosen, and in a drag the panels keep their heights, whatever figures and warnings they show.
pub view LayoutScreen() {
  var verdict_height: F64? = none
  var details_height: F64? = none
  live is_dragging = handling.drag is not none

  task hold_heights {
    restart on @is_dragging

    @verdict_height = if @is_dragging { page.rect(".verdict")?.height } else { none }
    @details_height = if @is_dragging { page.rect(".details")?.height } else { none }
  }

  <div class="workbench" class.dragging={@is_dragging}>
    <div class="sidebar">
      <section
        class="verdict card stack"
        aria-label="Summary"
        style.height={if @verdict_height is some(it) { "{it}px" } else { "auto" }}
      >
        <ProposeButton/>
        if store.saved.built is not none {
          <label>
            <input
              type="checkbox"
              checked={proposing.is_gentle}
              disabled={proposing.propose.running}
              on.change={proposing.set_gentle(checked)}
            />
            "Disturb as little as possible"
          </label>
        }
        <Figures/>
        for circuit in store.saved.circuits { <CircuitMeter circuit={circuit}/> }
      </section>
      <div
        class="details stack"
        style.height={if @details_height is some(it) { "{it}px" } else { "auto" }}
      >
        <Warnings/>
        if handling.chosen is some(item) { <Inspector item={item} key={item.device.id}/> }
        <div class="stack" class.unwanted={handling.chosen is not none}><Guide/></div>
      </div>
    </div>
    <div class="drawings"><Wall planned={store.planned} entries={store.entries}/></div>
  </div>
}

view Guide() {
  <ol class="guide">
    <li><strong>"List what you have"</strong>" under Devices, Connections, Cables and Power."</li>
    <li>
      <strong>"Propose a layout"</strong>" to bring the weight down and make your cables reach."
    </li>
    <li>
      <strong>"Click a device"</strong>
      " to see its cables or bolt it down. Drag the others, or propose again around the bolted ones."
    </li>
    <li><strong>"Print"</strong>" the labels and the shopping list."</li>
  </ol>
  if store.is_sample {
    <p class="invitation">
      "This is a sample rack."
      <button on.click={toolbar.start_afresh(sample.blank())}>"Start your own"</button>
    </p>
  } else if store.saved.devices.is_empty() {
    <div class="invitation">
      "The rack is empty." <AddMenu title="Add a device" choices={Preset.all}/>
    </div>
  }
}

view ProposeButton() {
  live is_running = proposing.propose.running

  // The second click of a double click mustn't stop the search that the first one began.
  fn press(clicks: Int) {
    if not @is_running { proposing.propose() } else if clicks < 2 { proposing.stop_early() }
  }

  <button
    class="primary"
    disabled={store.saved.devices.is_empty()}
    on.click={press(event.click_count)}
  >
    if @is_running {
      <progress aria-hidden="true" max="100" value={proposing.percent_done}></progress>
      "Stop searching"
    } else {
      <Icon name={icons.wand_sparkles}/>
      "Propose a layout"
    }
  </button>
}

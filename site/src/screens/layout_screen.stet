// The main screen: the drawings, and beside them how good the plan is.
import icons { Icon }
import ../drawing/wall { Wall }
import ../proposing
import ../store
import ./summary { CircuitMeter, Figures, Warnings }

pub view LayoutScreen() {
  <div class="workbench">
    <section class="verdict card stack" aria-label="Summary">
      <ProposeButton/>
      <Figures/>
      for circuit in store.saved.circuits { <CircuitMeter circuit={circuit}/> }
    </section>
    <div class="drawings"><Wall planned={store.planned} entries={store.entries}/></div>
    <div class="details stack">
      <Warnings/>
    </div>
  </div>
}

view ProposeButton() {
  live is_running = proposing.propose.running

  // The second click of a double click mustn't stop the search that the first one began.
  fn press(clicks: Int) {
    if not @is_running { proposing.propose() } else if clicks < 2 { proposing.stop_early() }
  }

  <button
    class="primary"
    disabled={store.saved.devices.is_empty()}
    on.click={press(event.click_count)}
  >
    if @is_running {
      <progress aria-hidden="true" max="100" value={proposing.percent_done}></progress>
      "Stop searching"
    } else {
      <Icon name={icons.wand_sparkles}/>
      "Propose a layout"
    }
  </button>
}

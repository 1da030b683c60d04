// The figures by which a plan is judged.
import ../drawing/colors
import ../rules/gear { Circuit }
import ../rules/score
import ../rules/wording
import ../store

fn btu_an_hour(watts: Int) -> Int { (watts * 3412 + 500) / 1000 }

pub view Figures() {
  live current = store.planned.layout
  live missing = store.planned.wiring.missing()
  live needed = store.planned.wiring.runs.size
  live heat = score.total_heat(@current)

  <dl class="figures">
    <div id="to-buy" class.short={@missing > 0}>
      <dt>"Cables to buy"</dt>
      <dd>"{@missing}"</dd>
      <dd>"{@needed - @missing} of {@needed} owned"</dd>
    </div>
    <div id="weight">
      <dt>"Weight center"</dt>
      <dd>
        if score.center_of_weight(@current) is some(units) {
          "{units.to_fixed(1)}U up"
        } else {
          "–"
        }
      </dd>
      <dd>"{store.system.show(:weight, score.total_weight(@current))} in all"</dd>
    </div>
    <div id="heat">
      <dt>"Heat"</dt>
      <dd>"{@heat.with_commas()} W"</dd>
      <dd>"{btu_an_hour(@heat).with_commas()} BTU/h"</dd>
    </div>
  </dl>
}

pub view CircuitMeter(circuit: Circuit) {
  load = store.planned.power.circuit_load(circuit.id)

  <div class="circuit">
    <strong>{circuit.name}</strong>
    <span class="load">"{load.with_commas()} of {circuit.limit.with_commas()} W"</span>
    <div class="track" style.color={colors.of_circuit(store.saved.circuits, circuit.id)}>
      <div class="fill" style.width="{store.planned.power.percent_used(circuit)}%"></div>
    </div>
  </div>
}

pub view Warnings() {
  for at, warning in wording.warnings(store.planned, store.saved) key at {
    <p class="alert warning">{warning}</p>
  }
}

// The drawings of the rack, side by side against the basement wall.
import ../rules/paperwork { Entry }
import ../rules/plan { Plan }
import ./elevation { Elevation }
import ./faceplate { Textures }
import ./geometry { Side }
import ./section { Section }

pub view Wall(planned: Plan, entries: List<Entry>) {
  <div class="wall dark">
    <Textures/>
    <div class="views">
      for side in Side.all {
        <figure>
          <figcaption>{side.title}</figcaption>
          <Elevation planned={planned} entries={entries} side={side}/>
        </figure>
      }
      <figure class="side">
        <figcaption>"Side"</figcaption>
        <Section current={planned.layout}/>
      </figure>
    </div>
    <ul class="legend">
      <li class="owned">"Cable you own"</li>
      <li class="to-buy">"Cable to buy"</li>
      <li class="bolted">"Bolted down"</li>
      <li class="hot">"Runs hot"</li>
      <li class="balance">"Center of weight"</li>
    </ul>
  </div>
}

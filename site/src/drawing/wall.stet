// The drawings of the rack, side by side against the basement wall.
import ../rules/plan { Plan }
import ./elevation { Elevation }
import ./faceplate { Textures }
import ./geometry { Side }

pub view Wall(planned: Plan) {
  <div class="wall dark">
    <Textures/>
    <div class="views">
      for side in Side.all {
        <figure>
          <figcaption>{side.title}</figcaption>
          <Elevation planned={planned} side={side}/>
        </figure>
      }
    </div>
  </div>
}

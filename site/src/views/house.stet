// The stage as the audience sees it.
import ../drawing/labels
import ../drawing/paths { units }
import ../drawing/perspective { Part }
import ../editor
import ../playback
import ../rules/blocking { Blocking }
import ../rules/pace
import ../rules/spot { Vector, stage_radius }

type Thing = part(Part) | actor(Size)

pub view House() {
  live rims = editor.revolve.rims

  <svg class="house" viewBox="-750 -610 1500 1010" role="img" aria-label="The stage from the seats">
    <defs>
      <radialGradient id="glow">
        <stop stop-color="#ffd98a" stop-opacity="0.5"/>
        <stop offset="1" stop-color="#ffd98a" stop-opacity="0"/>
      </radialGradient>
    </defs>
    <ellipse cy="-160" rx="760" ry="380" fill="url(#glow)" opacity="0.3"/>
    <Curtains/>
    <path class="stage" d={perspective.level_circle(Vector {}, stage_radius)}/>
    <g class="ring">
      <path class="boards" d={perspective.level_circle(Vector {}, @rims.ring)}/>
      <path
        class="seams"
        d={perspective.spokes(@rims.disk, @rims.ring, editor.revolve.angle(:ring, playback.tick))}
      />
    </g>
    <g class="disk">
      <path class="boards" d={perspective.level_circle(Vector {}, @rims.disk)}/>
      <path
        class="seams"
        d={perspective.spokes(0, @rims.disk, editor.revolve.angle(:disk, playback.tick))}
      />
    </g>
    for i, thing in from_back_to_front() key i {
      match thing {
        :part(part) => <path
          class="part paint-{part.paint.name}"
          d={part.outline}
          style.color="hsl(38 26% {(46.0 + 24.0 * part.light).round()}%)"
        />
        :actor(actor) => if editor.blockings.get(actor) is some(blocking) {
          <Figure actor={actor} blocking={blocking}/>
        }
      }
    }
  </svg>
}

view Curtains() {
  for side in [-1, 1] {
    <g transform="scale({side} 1)">
      <path class="curtain" d="M750 -590H560Q590 -300 716 -190Q690 -80 690 20H750z"/>
      <path class="fold" d="M620 -590Q640 -320 728 -190L712 20M686 -590Q694 -330 740 -190L734 20"/>
    </g>
  }
  for left in -750..750 by 250 {
    <path class="curtain" d="M{left} -590v36q125 70 250 0v-36z"/>
  }
}

fn from_back_to_front() -> List<Thing> {
  var things = List<(F64, Thing)>()
  for piece in editor.scenery {
    for part in perspective.parts(piece, editor.revolve.carried(piece.spot, 0, playback.tick)) {
      things.push((part.nearer, :part(part)))
    }
  }

  for actor, blocking in editor.blockings {
    things.push((blocking.route.spot_at(playback.tick).vector().y, :actor(actor)))
  }

  things.sorted_by(((nearer, _)) => nearer.sort_key()).map(((_, thing)) => thing)
}

view Figure(actor: Size, blocking: Blocking) {
  live ground = blocking.route.spot_at(playback.tick).vector()
  live feet = perspective.project(@ground)

  <g
    class="figure"
    data-name={blocking.actor.name}
    style.color={blocking.actor.costume.color}
    transform="translate({units(@feet.x)} {units(@feet.y)}) scale({perspective.scale_at(@ground).round_to(3)})"
  >
    <ellipse rx="34" ry="11" opacity="0.35"/>
    <path
      class="limbs"
      d={perspective.limbs(pace.velocity_on(blocking.route, playback.tick), playback.tick)}
    />
    <path class="body" d="M0 -128V-92"/>
    <circle cy="-162" r="14" fill="currentColor"/>
    <text y={labels.in_house(@ground, editor.partner_of(actor))}>{blocking.actor.name}</text>
  </g>
}

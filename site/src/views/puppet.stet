// A carved puppet, whose fingertip or nose is on a mark. Each piece is drawn in millimetres.
import ../rules/armature { Armature }
import ../rules/projection { Projection }
import ../rules/shot { Part }
import ../rules/vector { Vector }

pub view Puppet(part: Part, armature: Armature, tip: Vector, projection: Projection) {
  <g class="puppet" aria-hidden="true">
    match part {
      :hand => <Arm armature={armature} tip={tip} projection={projection}/>
      :head => <Head armature={armature} tip={tip} projection={projection}/>
    }
  </g>

  at = projection.draw(tip)

  <circle class="pointer" cx={at.x} cy={at.y} r="8"/>
}

// Each bone is drawn 100 long, pointing right, with its far end at the origin.
fn bone(from: Vector, to: Vector, projection: Projection) -> Text {
  line = projection.draw(to) - projection.draw(from)
  "translate({projection.draw(to).pair()}) rotate({line.degrees()}) scale({line.length() / 100.0})"
}

view Arm(armature: Armature, tip: Vector, projection: Projection) {
  elbow = armature.elbow(tip)

  <g transform={bone(armature.root, elbow, projection)}>
    <path
      class="coat"
      d="M -100 -17 Q -50 -19 0 -12 A 12 12 0 0 1 0 12 Q -50 19 -100 17 A 17 17 0 0 1 -100 -17 Z"
    />
    <circle class="brass" cx="-100" r="4.5"/>
  </g>
  <g transform={bone(elbow, tip, projection)}>
    <path class="wood" d="M -44 -4 H -33 V 4 H -44 Z"/>
    <path
      class="wood"
      d="M -35 -4.2 Q -31 -5 -27 -8.5 L -22.5 -12.5 A 2 2 0 0 1 -19.5 -9.8 L -22.5 -4.5 Q -21 -2.2 -17 -2 H -2 A 2 2 0 0 1 -2 2 H -14 A 1.8 1.8 0 0 1 -14.5 5.6 A 1.7 1.7 0 0 1 -16.2 8.8 A 1.6 1.6 0 0 1 -18.5 11.6 Q -29 12 -35 4.2 Z"
    />
    <path class="carving" d="M -14 2 H -20 M -14.5 5.6 H -20.5 M -16.2 8.8 H -21"/>
    <path class="coat" d="M -100 -8.7 L -47 -7 V 7 L -100 8.7 A 8.7 8.7 0 0 1 -100 -8.7 Z"/>
    <path
      class="lace"
      d="M -48 -7 L -40 -10.5 q 3 2.6 0 5.25 q 3 2.6 0 5.25 q 3 2.6 0 5.25 q 3 2.6 0 5.25 L -48 7 Z"
    />
    <circle class="brass" cx="-100" r="2.8"/>
  </g>
}

// Kašpárek, the jester of Czech puppet plays. He leans the way that his nose goes.
view Head(armature: Armature, tip: Vector, projection: Projection) {
  lean = (90.0 - (tip - armature.root).degrees()) * 0.6

  <g transform="translate({projection.draw(tip).pair()}) rotate({lean}) scale({projection.scale})">
    <path class="coat" d="M -38 22 Q -52 50 -50 110 H -8 Q -6 50 -20 22 Z"/>
    <circle class="brass" cx="-19" cy="42" r="2"/>
    <circle class="brass" cx="-17.5" cy="54" r="2"/>
    <path
      class="lace"
      d="M -36 15 L -48 27 L -38 27 L -36 34 L -29 28 L -22 34 L -20 27 L -10 27 L -22 15 Z"
    />
    <path class="wood" d="M -14 -4.5 L -1 -1 Q 1 0 -1 1 L -13.5 3 A 16 17.5 0 1 1 -14 -4.5 Z"/>
    <circle class="cheek" cx="-24" cy="5" r="3.6"/>
    <circle class="eye" cx="-19.5" cy="-4.5" r="1.4"/>
    <path
      class="carving"
      d="M -15 8.5 Q -18 10.5 -21 8.5 M -22.5 -8 Q -20 -9.6 -17 -8 M -33 -2 a 2.6 3.4 0 1 0 0 6"
    />
    <path
      class="coat"
      d="M -16 -11 Q -24 -38 -46 -34 Q -58 -31 -60 -19 Q -52 -26 -45 -21 Q -47 -10 -45 -2 Q -32 -13 -16 -11 Z"
    />
    <circle class="brass" cx="-60.5" cy="-16.5" r="3"/>
  </g>
}

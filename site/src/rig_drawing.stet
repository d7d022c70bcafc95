// A sloop seen from the side, with a tape stretched where a measurement is to be taken.
import ../../share/rig { Landmark, Span }

// A landmark's label is placed so that it misses its neighbors' labels.
data Spot { x: Int, y: Int, label_x: Int, label_y: Int, anchor: Literal }

fn at(x: Int, y: Int, label_x: Int, label_y: Int, anchor: Literal) -> Spot {
  Spot { x, y, label_x, label_y, anchor }
}

table spot(landmark: Landmark) -> Spot {
  :masthead     => at(205, 16, 216, 20, "start")
  :halyard_exit => at(205, 40, 220, 42, "start")
  :gooseneck    => at(205, 246, 216, 250, "start")
  :mast_foot    => at(205, 280, 205, 300, "middle")
  :boom_band    => at(115, 246, 108, 267, "start")
  :boom_end     => at(98, 246, 88, 238, "end")
  :backstay     => at(80, 246, 70, 250, "end")
  :stemhead     => at(320, 277, 312, 298, "start")
  :furling_drum => at(311, 258, 321, 250, "start")
  :bowsprit     => at(356, 276, 352, 264, "middle")
  :track_front  => at(176, 281, 160, 300, "start")
  :track_back   => at(128, 281, 138, 300, "end")
  :sheet_block  => at(72, 281, 72, 300, "middle")
}

pub view RigDrawing(span: Span) {
  live start = spot(span.start)
  live end = spot(span.end)

  <svg
    class="rig"
    viewBox="0 0 420 326"
    role="img"
    aria-label="From {span.start.label} to {span.end.label}"
  >
    <Sloop/>
    <line class="tape-edge" x1={@start.x} y1={@start.y} x2={@end.x} y2={@end.y}/>
    <line class="tape" x1={@start.x} y1={@start.y} x2={@end.x} y2={@end.y}/>
    <line class="tape-marks" x1={@start.x} y1={@start.y} x2={@end.x} y2={@end.y}/>
    <Marker landmark={span.start}/>
    <Marker landmark={span.end}/>
  </svg>
}

view Marker(landmark: Landmark) {
  live place = spot(landmark)

  <circle cx={@place.x} cy={@place.y} r="4.5"/>
  <text x={@place.label_x} y={@place.label_y} text-anchor={@place.anchor}>{landmark.label}</text>
}

view Sloop() {
  <path class="cloth" d="M202 22 Q138 120 115 243 L202 243 Z"/>
  <path class="cloth" d="M209 52 L309 259 Q260 270 218 264 Q226 160 209 52 Z"/>
  <path class="wire" d="M205 16 L61 281 M205 40 L320 277"/>
  <path class="hull" d="M58 282 Q200 283 323 277 Q312 298 292 311 L86 311 Q68 300 58 282 Z"/>
  <path class="spar" d="M205 16 V280 M205 246 H98 M320 277 L356 276 M176 281 H128"/>
  <path class="fitting" d="M115 241 V251 M306 261 L316 256"/>
  <path
    class="water"
    d="M30 312 q15 -6 30 0 t30 0 t30 0 t30 0 t30 0 t30 0 t30 0 t30 0 t30 0 t30 0 t30 0 t30 0"
  />
}

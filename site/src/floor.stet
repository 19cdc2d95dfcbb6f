// A checkered floor in perspective, where a column casts a shadow, after Edward Adelson's picture.
import ./scene { Scene, height, middle, width }

const rows = 5
const patch_row = 3

// Where a point of the floor is drawn. It's given in tiles, from the middle of the far edge.
fn project(across: F64, forward: F64) -> (F64, F64) {
  distance = 1.0 + (F64(rows) - forward) * 0.09
  (middle + across * 148.0 / distance, 1031.0 / distance - 521.0)
}

pub view Floor(scene: Scene, is_swapped: Bool) {
  <rect width={width} height={height} fill="#a3a9ab"/>

  (shift, flip) = if is_swapped { (width, -1) } else { (0.0, 1) }

  <g class="floor" transform="translate({shift} 0) scale({flip} 1)">
    (left, front) = project(-3.0, F64(rows))
    <rect x={left} y={front} width={width - 2.0 * left} height="18" fill="#3d3d3d"/>
    for row in 0..rows {
      for column in -3..3 {
        color = if (row + column) % 2 == 0 { scene.first } else { scene.second }
        <g class="tile" fill="{color}"><Tile column={column} row={row}/></g>
      }
    }
    <Shadow/>
    <Column/>
  </g>
}

// The left patch takes the place of a light tile, and the right patch that of a dark one. When the
// floor is mirrored, it's the other way round.
pub view FloorPatch(is_left: Bool) {
  <Tile column={if is_left { -2 } else { 1 }} row={patch_row}/>

  (x, y) = project(if is_left { -1.8 } else { 1.8 }, F64(patch_row) + 0.85)

  <text x={x} y={y} class="letter">
    if is_left { "A" } else { "B" }
  </text>
}

view Tile(column: Int, row: Int) {
  (left, far) = (F64(column), F64(row))

  <Quad corners={[(left, far), (left + 1.0, far), (left + 1.0, far + 1.0), (left, far + 1.0)]}/>
}

view Quad(corners: [(F64, F64)]) {
  [a, b, c, d] = corners.map(((across, forward)) => project(across, forward)) else return

  <polygon points="{a.0},{a.1} {b.0},{b.1} {c.0},{c.1} {d.0},{d.1}"/>
}

view Shadow() {
  <filter id="penumbra" x="-30%" y="-30%" width="160%" height="160%">
    <feGaussianBlur stdDeviation="15"/>
  </filter>
  <g class="shadow" fill="black" opacity="0.5" filter="url(#penumbra)">
    <Quad corners={[(-2.65, 1.2), (-0.75, 1.2), (0.0, 4.85), (-2.8, 4.85)]}/>
  </g>
}

view Column() {
  (x, foot) = project(-1.7, 1.1)
  (radius, depth, top) = (104.0, 44.0, 72.0)

  <linearGradient id="column-shading">
    <stop offset="0" stop-color="#c8613f"/>
    <stop offset="0.55" stop-color="#6a2817"/>
    <stop offset="1" stop-color="#9a4329"/>
  </linearGradient>
  <path
    d="M {x - radius} {top} V {foot} A {radius} {depth} 0 0 0 {x + radius} {foot} V {top} Z"
    fill="url(#column-shading)"
  />
  <ellipse cx={x} cy={top} rx={radius} ry={depth - 4.0} fill="#e8875f"/>
}

// A carpet on its loom, woven from the bottom up as far as it has got. The pattern and the dyes
// come from the order's number, so each carpet keeps its own look on every screen.

// style.css has the colors.
fn dye_of(number: Int) -> Int { number.floor_mod(6) }

// The carpet is 90 units wide and 120 high, with its top left corner at (5, 10).
const height = 120.0

pub view CarpetPicture(number: Int, rows_done: Int, rows: Int) {
  live bare = height * F64(rows - rows_done) / F64(rows)

  <svg class="picture dye-{dye_of(number)}" viewBox="0 0 100 140" aria-hidden="true">
    <Warp down_to={136.0}/>
    <Pattern has_medallion={number.floor_mod(4) < 2}/>
    if rows_done < rows {
      <rect class="unwoven" x="4" y="10" width="92" height={@bare}/>
      <Warp down_to={10.0 + @bare}/>
    }
    <Beams/>
  </svg>
}

pub view EmptyLoom() {
  <svg class="picture" viewBox="0 0 100 140" aria-hidden="true">
    <Warp down_to={136.0}/><Beams/>
  </svg>
}

view Warp(down_to: F64) {
  for x in 0..30 {
    <line class="warp" x1={6.5 + F64(x) * 3.0} x2={6.5 + F64(x) * 3.0} y1="4" y2={down_to}/>
  }
}

view Beams() {
  for y in [0, 135] {
    <rect class="beam" x="0" y={y} width="100" height="5" rx="2"/>
  }
}

view Pattern(has_medallion: Bool) {
  <rect class="border" x="5" y="10" width="90" height="120"/>
  for i in 0..9 {
    for y in [15, 125] {
      <Diamond x={10 + i * 10} y={y} size={3} class="light"/>
    }
  }
  for i in 1..11 {
    for x in [10, 90] {
      <Diamond x={x} y={15 + i * 10} size={3} class="light"/>
    }
  }
  <rect class="field" x="16" y="21" width="68" height="98"/>
  if has_medallion { <Medallion/> } else { <Guls/> }
}

view Medallion() {
  for y in [37, 103] { <Diamond x={50} y={y} size={8} class="light"/> }
  <Gul x={50} y={70} size={28}/>
  <Diamond x={50} y={70} size={4} class="light"/>
  for x in [27, 73] {
    for y in [33, 107] { <Gul x={x} y={y} size={7}/> }
  }
}

view Guls() {
  for y in [38, 70, 102] {
    for x in [34, 66] { <Gul x={x} y={y} size={13}/> }
  }
  for y in [54, 86] { <Diamond x={50} y={y} size={5} class="accent"/> }
}

// A gul is the medallion that's repeated across a Turkmen carpet.
view Gul(x: Int, y: Int, size: Int) {
  <Diamond x={x} y={y} size={size} class="light"/>
  <Diamond x={x} y={y} size={size * 4 / 5} class="border"/>
  <Diamond x={x} y={y} size={size * 2 / 5} class="accent"/>
}

view Diamond(x: Int, y: Int, size: Int, ...polygon) {
  <polygon points="{x},{y - size} {x + size},{y} {x},{y + size} {x - size},{y}" .../>
}

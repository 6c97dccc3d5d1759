// The city at dawn: its roofs, parks, river and ordinary streets. It's kept dark and quiet, so that
// the runners stand out.
import gpu
import graphics { RenderPass }
import shading { Rgb, Vec2, abs, floor, fract, noise, sign, smoothstep, srgb, vec2 }
import ./city { block_meters }
import ./stroke { Stroke }
import ./viewport { Lens }

pub const night = srgb(0x0b0f19)
const yard = srgb(0x0e131f)
const street_gray = srgb(0x293145)
const slate_roof = srgb(0x182133)
const tile_roof = srgb(0x272431)
const grass = srgb(0x11271f)
const leaves = srgb(0x1c4031)
const deep_water = srgb(0x0a2238)
const ripple = srgb(0x1f5272)

// The direction that the light comes from.
const sunward = vec2(0.85, -0.5)

pub type Ground { streets: gpu.Buffer<Stroke> }

pub fn Ground.new() -> Ground {
  strokes = city.blocks.flat_map(block => List.filled_by(4, k => Stroke {
    from: block.point(F32(k) / 4),
    to: block.point(F32(k + 1) / 4),
    radius: F32(block.width) * 0.62,
  }))

  Ground { streets: gpu.Buffer.of(strokes) }
}

pub fn Ground.draw(self, edit pass: RenderPass, lens: Lens, seconds: F32) {
  pass.fill(pixel => land_color(pixel.position_2d(), lens, seconds))
  pass.draw_quads(
    @streets,
    :alpha,
    street => street.quad(lens.blur),
    (pixel, street) => street_gray.with_alpha(lens.cover(street.depth(pixel.position_2d()))),
  )
}

fn land_color(place: Vec2, lens: Lens, seconds: F32) -> Rgb {
  grid = city.on_grid(place)
  in_river = (0.84 - abs(grid.x - city.river_column)) * block_meters
  var in_park: F32 = -1
  for park in city.parks { in_park = max(in_park, park.depth(grid)) }

  color = if in_river > -24 {
    grass.mix(water_color(grid, in_river, seconds), lens.cover(in_river - noise(grid * 1.3) * 22))
  } else if in_park > 0 {
    park_color(place, in_park, lens)
  } else {
    houses_color(grid, lens)
  }

  // Beyond the last street, the city fades into the dark.
  middle = vec2(F32(city.columns - 1), F32(city.rows - 1)) / 2
  outside = ((grid - middle).abs() - middle).max(Vec2.zero()).length()
  night.mix(color, 0.12 + 0.88 * smoothstep(2.5, -0.3, outside))
}

fn water_color(grid: Vec2, depth: F32, seconds: F32) -> Rgb {
  swell = noise(vec2(grid.x * 5, grid.y * 1.6 - seconds * 0.12))
  glints = noise(vec2(grid.x * 9 + swell * 2, grid.y * 26 - seconds * 0.7))
  deep_water.mix(ripple, smoothstep(50, 0, depth) * 0.25 + swell * glints.powi(3) * 0.55)
}

// Trees stand round the edge of a park, and leave its lawn to the runners.
fn park_color(place: Vec2, depth: F32, lens: Lens) -> Rgb {
  lawn = grass * (0.85 + noise(place / 70) * 0.4)
  cell = (place / 24).map(floor)
  luck = hash(cell)
  if luck > smoothstep(0.6, 0.05, depth) * 0.9 + 0.03 { return lawn }

  radius = 6 + hash(cell + 7) * 4
  offset = place - (cell + 0.5) * 24 - (vec2(hash(cell + 3), hash(cell + 5)) - 0.5) * 4
  crown = leaves * (0.85 + offset.dot(sunward) / radius * 0.45)
  lawn.mix(crown, lens.cover(radius - offset.length()))
}

// A square of the grid is a ring of houses round a yard, and each house has a roof with two slopes.
fn houses_color(grid: Vec2, lens: Lens) -> Rgb {
  square = grid.map(floor)
  lots = vec2(4 + floor(hash(square) * 3), 4 + floor(hash(square + 50) * 3))
  in_lots = (grid - square - 0.11) / 0.78 * lots
  lot = in_lots.map(floor)
  from_street = min(min(lot.x, lots.x - 1 - lot.x), min(lot.y, lots.y - 1 - lot.y))
  luck = hash(square * 7 + lot)
  if from_street < 0 or (from_street > 0 and luck < 0.7) { return yard }

  half = vec2(0.39, 0.39) * block_meters / lots
  offset = (in_lots - lot - 0.5) * half * 2
  inside = half - offset.abs() - 0.8 - luck * 1.4
  slope = if inside.x < inside.y { sign(offset.x) * sunward.x } else { sign(offset.y) * sunward.y }

  roof = slate_roof.mix(tile_roof, fract(luck * 13)) * (0.8 + luck * 0.3 + slope * 0.28)
  yard.mix(roof, lens.cover(min(inside.x, inside.y)))
}

// A number from 0 to 1 that looks random, for a cell whose coordinates are whole.
fn hash(cell: Vec2) -> F32 {
  (x, y) = (cell.x.to_int_clamped(-9999, 9999), cell.y.to_int_clamped(-9999, 9999))
  shading.random(x * 20_011 + y)
}

// The invented city. It's laid out on a square grid, which `on_map` then bends so that it looks
// as if it had grown. Places on the map are in meters, with y running south.
import shading { Vec2, sin, vec2 }
import ./track { Course, Width }

pub const columns = 25
pub const rows = 16
pub const block_meters: F32 = 150

// The river fills the two squares on either side of this column.
pub const river_column = 12

pub data Junction { column: Int, row: Int }

pub fn Junction.on_grid(self) -> Vec2 { vec2(F32(@column), F32(@row)) }

fn eastward_bend(y: F32) -> F32 { sin(y * 0.36 + 2.2) * 0.8 + sin(y * 0.9) * 0.14 }

fn southward_bend(x: F32) -> F32 { sin(x * 0.31 + 0.6) * 0.5 + sin(x * 0.75) * 0.1 }

pub fn on_map(grid: Vec2) -> Vec2 {
  x = grid.x + eastward_bend(grid.y)
  vec2(x, grid.y + southward_bend(x)) * block_meters
}

// The reverse of `on_map`.
pub fn on_grid(place: Vec2) -> Vec2 {
  bent = place / block_meters
  y = bent.y - southward_bend(bent.x)
  vec2(bent.x - eastward_bend(y), y)
}

// ## Parks

// Streets run round a park, but not through it.
pub data Park { left: F32, top: F32, right: F32, bottom: F32 }

pub const parks: [Park; _] = [
  Park { left: 0, top: 10, right: 4, bottom: 14 },
  Park { left: 0, top: 1, right: 4, bottom: 5 },
  Park { left: 18, top: 9, right: 22, bottom: 13 },
  Park { left: 7, top: 7, right: 10, bottom: 9 },
  Park { left: 17, top: 2, right: 19, bottom: 4 },
]

// How many blocks a point of the grid is inside the park. It's negative outside.
pub fn Park.depth(self, grid: Vec2) -> F32 {
  min(min(grid.x - @left, @right - grid.x), min(grid.y - @top, @bottom - grid.y))
}

// Each race gathers in the park to the west of its start, and both end in the park to the south of
// the finish.
pub fn start(course: Course) -> Junction {
  Junction { column: 4, row: if course == :long { 12 } else { 3 } }
}

pub const finish = Junction { column: 20, row: 9 }

// ## Streets and blocks

// A block runs from one junction to the next, and a street is all the blocks that have one name.
// `width` is how much of the block runners get, until the plan changes it.
pub data Block { from: Junction, to: Junction, street: Text, width: Width }

// A block's position in `blocks`. Kept plans list their widths by it, so it mustn't change.
pub type BlockId = Size

pub const blocks: List<Block> = lay_blocks()

// Every street's name, once each and in alphabetical order.
pub const street_names: StreetNames = Set.of(blocks.map(block => block.street)).keys().sorted()

type StreetNames = List<Text>
  where every later in 0..it.size {
    every earlier in 0..later { it[earlier] < it[later] }
  }

// A street's position in `street_names`.
pub type StreetId = Size

pub fn street_of(block: BlockId) -> StreetId {
  claim result < street_names.size and street_names[result] == blocks[block].street

  street_names.find(blocks[block].street) else panic("every name is listed")
}

const row_names: [Str; rows] = [
  "North Wall", "Orchard Road", "Mill Lane", "Observatory Way", "Bell Street", "High Street",
  "Glovers Row", "Linden Street", "Market Road", "Meadow Street", "Chapel Street", "Union Avenue",
  "Common Road", "Ropewalk", "Harbor Road", "South Wall",
]

const column_names: [Str; columns] = [
  "West Wall", "Quarry Street", "Elm Street", "Kiln Street", "Parkside", "Station Road",
  "Foundry Street", "Garden Street", "Cooper Street", "College Avenue", "Malt Street", "West Quay",
  "", "East Quay", "Fish Lane", "Castle Street", "Exchange Street", "Abbey Lane", "Vine Street",
  "Theater Street", "Festival Avenue", "Baker Street", "Summer Road", "Hill Street", "East Wall",
]

table Bridge | row: Int | title: Str      | width: Width {
  mill       | 2        | "Mill Bridge"   | 12
  old_stone  | 5        | "Old Bridge"    | 14
  market     | 8        | "Market Bridge" | 16
  union      | 11       | "Union Bridge"  | 18
  harbor     | 14       | "Harbor Bridge" | 20
}

fn lay_blocks() -> List<Block> {
  var laid = List<Block>()
  for row in 0..rows {
    for column in 0..columns {
      from = Junction { column, row }
      east = Junction { column: column + 1, row }
      south = Junction { column, row: row + 1 }
      laid.push(Block { from, to: east, street: row_names[row], width: row_width(row) })
      laid.push(Block {
        from,
        to: south,
        street: column_names[column],
        width: column_width(column),
      })
    }
  }

  laid.retain(block => is_on_land(block))
  laid
    + Bridge.all.map(bridge => bridge.block())
    + diagonal("Regent Parade", Junction { column: 5, row: 9 }, 1, 5)
    + diagonal("Coronation Drive", Junction { column: 17, row: 8 }, -1, 7)
}

table row_width(row: Int) -> Width {
  3 or 12                 => 24
  1 or 5 or 8 or 11 or 14 => 18
  2 or 6 or 13            => 8
  else                    => 12
}

table column_width(column: Int) -> Width {
  20                      => 24
  5 or 6 or 9 or 16 or 22 => 18
  15                      => 16
  14 or 17                => 8
  else                    => 12
}

fn is_on_land(block: Block) -> Bool {
  middle = block.from.on_grid().mix(block.to.on_grid(), 0.5)
  block.to.column < columns
    and block.to.row < rows
    and block.from.column != river_column
    and block.to.column != river_column
    and parks.all(park => park.depth(middle) <= 0)
}

fn Bridge.block(self) -> Block {
  Block {
    from: Junction { column: river_column - 1, row: @row },
    to: Junction { column: river_column + 1, row: @row },
    street: @title,
    width: @width,
  }
}

// A boulevard that cuts across the grid, going east and `slope` rows south with each block.
fn diagonal(name: Str, first: Junction, slope: Int, count: Size) -> List<Block> {
  List.filled_by(count, k => Block {
    from: Junction { column: first.column + k, row: first.row + k * slope },
    to: Junction { column: first.column + k + 1, row: first.row + (k + 1) * slope },
    street: name,
    width: 18,
  })
}

// The place on the map that's this share of the way along the block.
pub fn Block.point(self, share: F32) -> Vec2 { on_map(@from.on_grid().mix(@to.on_grid(), share)) }

// In meters. A block bends so little that two straight halves will do.
pub fn Block.length(self) -> F32 {
  (@point(0.5) - @point(0)).length() + (@point(1) - @point(0.5)).length()
}

pub fn Block.other_end(self, end: Junction) -> Junction {
  if end == @from { @to } else { @from }
}

pub spec fn Block.touches(self, junction: Junction) -> Bool { @from == junction or @to == junction }

// The blocks that meet at each junction of the grid, row by row.
type Exits { lists: List<List<BlockId>> }
  claim @lists.size == rows * columns
  claim every index, list in @lists {
    junction = Junction { column: index % columns, row: index / columns }
    every id in list { id < blocks.size and blocks[id].touches(junction) }
  }
  claim every id in 0..blocks.size { is_listed(id, @lists) }

spec fn is_listed(id: BlockId, lists: [List<BlockId>]) -> Bool {
  Block { from, to, .. } = blocks[id]
  from.is_in_town()
    and to.is_in_town()
    and lists[from.index()].has(id)
    and lists[to.index()].has(id)
}

const exits = find_exits()

fn Junction.is_in_town(self) -> Bool { 0 <= @column < columns and 0 <= @row < rows }

fn Junction.index(self) -> Int { @row * columns + @column }

fn find_exits() -> Exits {
  var found = List.filled(rows * columns, List<BlockId>())
  for id, block in blocks {
    invariant every done in 0..id { is_listed(done, found) }

    if not (block.from.is_in_town() and block.to.is_in_town()) { panic("blocks are in town") }
    found[block.from.index()].push(id)
    found[block.to.index()].push(id)
  }

  Exits { lists: found }
}

// The blocks that meet here. There are none in a park, in the river or outside the city.
pub fn Junction.exits(self) -> [BlockId] {
  claim every id in result { id < blocks.size and blocks[id].touches(self) }
  claim every id, block in blocks {
    if block.touches(self) { result.has(id) }
  }

  if @is_in_town() { exits.lists[@index()] } else { [] }
}

// The block runs from one of these junctions to the other, in either direction.
pub spec fn joins(id: BlockId, a: Junction, b: Junction) -> Bool {
  block = blocks.get(id) else return false
  (block.from == a and block.to == b) or (block.from == b and block.to == a)
}

pub fn block_between(a: Junction, b: Junction) -> BlockId? {
  claim if result is some(id) { joins(id, a, b) }
  claim (result is none) == every id in 0..blocks.size { not joins(id, a, b) }

  a.exits().first_where(id => blocks[id].other_end(a) == b)
}

pub fn nearest_junction(place: Vec2) -> Junction {
  var nearest = finish
  grid = on_grid(place)
  for block in blocks {
    for end in [block.from, block.to] {
      if (end.on_grid() - grid).length() < (nearest.on_grid() - grid).length() { nearest = end }
    }
  }

  nearest
}

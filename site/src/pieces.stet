// Cuts a route into pieces of about ten meters, each of which becomes a stretch.
import ./city { Junction, BlockId }
import ./routes { are_in_step }
import ./track { stretch_length }

part proofs/pieces

pub const stretch_meters: F32 = F32(stretch_length) / 100

// A junction is a piece of its own, so races that only cross each other still have to share it.
// Steps count from the block's own `from`, so a piece has one name whoever runs it.
pub type Piece = junction(Junction) | along(block: BlockId, step: Int)

// The longest block is a bridge. The build stops if one is longer than this.
type Steps = Int where 2 <= it <= 30

const steps: List<Steps> =
  city.blocks.map(block => Steps((block.length() / stretch_meters).round().to_int_clamped()))

// A block's length in stretches. Its last step is onto the junction at its end.
pub fn steps_in(block: BlockId) -> Steps { steps[block] }

// `blocks` has the block from each of the route's junctions to the next.
pub fn cut(route: [Junction], blocks: [BlockId]) -> List<Piece> {
  proved require route.size == blocks.size + 1 and route.size <= routes.most_junctions
  proved require route.all_distinct(junction => junction)
  proved require every k, block in blocks { city.joins(block, route[k], route[k + 1]) }
  claim never panics
  claim runs_along(result, route)
  claim result.size <= 30 * blocks.size + 1

  var pieces: List<Piece> = [:junction(route[0])]
  for k, block in blocks {
    invariant is_unbroken(pieces, route) and pieces.size <= 30 * k + 1

    (count, is_forward) = (steps_in(block), city.blocks[block].from == route[k])
    prove position(route[k], route) == k and position(route[k + 1], route) == k + 1
    for step in 1..count {
      invariant is_unbroken(pieces, route) and pieces.size <= 30 * k + step
      invariant pieces[pieces.size - 1]
        == if step == 1 {
          Piece.junction(route[k])
        } else {
          Piece.along(block, if is_forward { step - 1 } else { count - step + 1 })
        }

      pieces.push(:along(block, if is_forward { step } else { count - step }))
    }

    pieces.push(:junction(route[k + 1]))
  }

  pieces
}

// ## The words for its claims

// The pieces go from the route's first junction to its last, and leave none out on the way.
pub spec fn runs_along(pieces: [Piece], route: [Junction]) -> Bool {
  is_unbroken(pieces, route) and pieces.last() == route.last().map(it => Piece.junction(it))
}

spec fn is_unbroken(pieces: [Piece], route: [Junction]) -> Bool {
  pieces.size > 0
    and (every piece in pieces { lies_on(piece, route) })
    and mark_of(pieces[0], route) == (0, 0)
    and every i in 1..pieces.size { is_next(pieces[i - 1], pieces[i], route) }
}

pub spec fn lies_on(piece: Piece, route: [Junction]) -> Bool {
  match piece {
    :junction(junction) => route.has(junction)
    :along(id, step) => {
      block = city.blocks.get(id) else return false
      (from, to) = (position(block.from, route), position(block.to, route))
      from >= 0 and to >= 0 and (from - to == 1 or to - from == 1) and 0 < step < steps_in(id)
    }
  }
}

spec fn position(junction: Junction, route: [Junction]) -> Int { route.find(junction) else -1 }

// The position of the last junction that the route has come to at this piece, and the steps since.
spec fn mark_of(piece: Piece, route: [Junction]) -> (Int, Int) {
  match piece {
    :junction(junction) => (position(junction, route), 0)
    :along(id, step) => {
      block = city.blocks.get(id) else return (-1, 0)
      (from, to) = (position(block.from, route), position(block.to, route))
      if from < to { (from, step) } else { (to, steps_in(id) - step) }
    }
  }
}

// It's one step along a block, or from a block's last step onto the junction at its end.
spec fn is_next(a: Piece, b: Piece, route: [Junction]) -> Bool {
  ((leg, step), next) = (mark_of(a, route), mark_of(b, route))
  match (a, b) {
    (:junction(_), :junction(_)) => false
    (:junction(_), :along(_, _)) => next == (leg, 1)
    (:along(block, _), :along(same, _)) => same == block and next == (leg, step + 1)
    (:along(block, _), :junction(_)) => step + 1 == steps_in(block) and next == (leg + 1, 0)
  }
}

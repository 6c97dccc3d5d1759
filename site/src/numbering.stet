// Numbers two courses' pieces so that the numbers rise along both, which is what a Track needs.
import ./pieces { Piece }
import ./routes { are_in_step }
import ./track { Stretch, most_stretches }

// `pieces` has the piece that each number stands for, and the others have each course's numbers.
pub data Numbering { pieces: List<Piece>, long: List<Stretch>, short: List<Stretch> }

// Follows the long course, and before each piece that's shared, catches up along the short one.
pub fn number_in_order(long: [Piece], short: [Piece]) -> Numbering {
  proved require long.all_distinct(piece => piece) and short.all_distinct(piece => piece)
  proved require are_in_step(long, short) and long.last() == short.last()
  proved require long.size + short.size <= most_stretches
  claim never panics
  claim are_numbers_of(result.long, long, result.pieces)
  claim are_numbers_of(result.short, short, result.pieces)

  // A piece that both courses use has one number, and there are none left over.
  claim result.pieces.all_distinct(piece => piece)
  claim every piece in result.pieces { long.has(piece) or short.has(piece) }

  positions = Map.of(List.filled_by(short.size, k => k), k => (short[k], k))
  prove every k, piece in short { positions.get(piece) == k }
  var pieces = List<Piece>(), on_long = List<Stretch>(), on_short = List<Stretch>()
  for done, piece in long {
    invariant on_short.size <= short.size and pieces.size <= done + on_short.size
    invariant every it in pieces { long[..done].has(it) or short[..on_short.size].has(it) }

    // Both courses have passed the same shared pieces, so the next is never behind the short one.
    invariant every i in 0..long.size {
      every k in 0..short.size {
        if long[i] == short[k] { (i < done) == (k < on_short.size) }
      }
    }

    if positions.get(piece) is some(position) {
      for k in on_short.size..position {
        invariant on_short.size == k and pieces.size <= done + k
        invariant are_numbers_of(on_short, short[..k], pieces)

        on_short.push(Stretch(pieces.size))
        pieces.push(short[k])
      }

      on_short.push(Stretch(pieces.size))
    }

    on_long.push(Stretch(pieces.size))
    pieces.push(piece)
  }

  Numbering { pieces, long: on_long, short: on_short }
}

// The numbers rise, and stand for the course's pieces one by one.
pub spec fn are_numbers_of(numbers: [Stretch], course: [Piece], pieces: [Piece]) -> Bool {
  numbers.size == course.size
    and (every k, number in numbers { number < pieces.size and pieces[number] == course[k] })
    and every k in 1..numbers.size { numbers[k - 1] < numbers[k] }
}

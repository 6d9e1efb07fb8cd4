// Lays a trip's pieces out as blocks, for its picture. Each block's area is its share of the truck.
import ./loading { Piece, Trip }

// A stack is finished once it holds this much, which is about one large piece of furniture.
const stack_cubic_feet = 60

// The measures are fractions of the hold, from its front wall and its floor.
pub data Block { room_id: Int, from_front: F64, from_floor: F64, depth: F64, height: F64 }

pub fn blocks(trip: Trip) -> List<Block> {
  var laid = List<Block>(), from_front = 0.0
  for stack in stacks(trip.pieces) {
    depth = F64(volume(stack)) / F64(trip.truck.cubic_feet)
    var from_floor = 0.0
    for piece in stack.sorted_by(piece => -piece.cubic_feet) {
      height = F64(piece.cubic_feet) / F64(volume(stack))
      laid.push(Block { room_id: piece.room_id, from_front, from_floor, depth, height })
      from_floor += height
    }

    from_front += depth
  }

  laid
}

fn stacks(pieces: [Piece]) -> List<List<Piece>> {
  var finished = List<List<Piece>>(), stack = List<Piece>()
  for piece in pieces.sorted_by(piece => piece.room_id) {
    stack.push(piece)
    if volume(stack) >= stack_cubic_feet { finished.push(replace(edit stack, [])) }
  }

  if not stack.is_empty() { finished.push(stack) }
  finished
}

fn volume(stack: [Piece]) -> Int { stack.sum(piece => piece.cubic_feet) }

import random
import ./model { Bulk }
import ./tally

const van = Truck { cubic_feet: 100, pounds: 1000, fee: 0, hourly: 0 }

fn loads(sizes: [(Size, Size)]) -> List<(Int, Int)>? {
  pieces = sizes.map(((cubic_feet, pounds)) => Piece { room_id: 1, cubic_feet, pounds })
  trips = try load(pieces, van)
  trips.map(trip => (Int(trip.cubic_feet), Int(trip.pounds)))
}

test "a truck can be filled to exactly its limits" {
  expect loads([(60, 400), (40, 600)]) == some([(100, 1000)])
}

test "one cubic foot or one pound more takes another trip" {
  expect loads([(60, 400), (41, 600)]) == some([(60, 400), (41, 600)])
  expect loads([(60, 400), (40, 601)]) == some([(60, 400), (40, 601)])
}

test "furniture isn't sawn in half to save a trip" {
  expect loads([(60, 1), (60, 1), (60, 1)]) == some([(60, 1), (60, 1), (60, 1)])
}

test "small things fill the gaps on earlier trips" {
  expect loads([(30, 1), (30, 1), (70, 1), (70, 1)]) == some([(100, 2), (100, 2)])
}

test "a load is spread if that saves a trip, and a tie goes to the earlier trip" {
  // In turn, the two large pieces would fill one trip, and the heavy ones would need one each.
  expect loads([(50, 10), (50, 20), (5, 600), (5, 600)]) == some([(55, 620), (55, 610)])
}

test "one pound decides which trip is the less full" {
  expect loads([(50, 12), (50, 11), (5, 601), (5, 600)]) == some([(55, 612), (55, 612)])
}

test "a load that's spread may fill each trip exactly" {
  expect loads([(50, 1), (50, 1), (49, 999), (49, 999), (1, 0), (1, 0)])
    == some([(100, 1000), (100, 1000)])
}

test "the first loading is kept if spreading fails, though a search would save a trip" {
  // 70 + 15 + 15 and 60 + 20 + 20 would do.
  expect loads([(70, 1), (60, 1), (20, 1), (20, 1), (15, 1), (15, 1)])
    == some([(90, 2), (95, 3), (15, 1)])
}

test "each piece is on the trip that a plain model puts it on" (seed: u32, is_coarse: Bool) {
  // Coarse figures make for ties, and fine ones for shares that are under 1% apart.
  var rng = random.new(seed)
  (feet, pounds) = if is_coarse { (10, 100) } else { (1, 1) }
  pieces = List.filled_by(rng.below(30), _ => Piece {
    room_id: 1,
    cubic_feet: feet * (1 + rng.below(50 / feet)),
    pounds: pounds * (1 + rng.below(500 / pounds)),
  })

  expect load(pieces, van)?.map(trip => trip.pieces.map(bulk))
    == some(model.truckloads(pieces.map(bulk), van))
}

fn bulk(piece: Piece) -> Bulk { Bulk { cubic_feet: piece.cubic_feet, pounds: piece.pounds } }

test "a truck that can't hold one of the pieces is no use" {
  expect loads([(1, 1), (101, 1)]) is none
  expect loads([(1, 1), (1, 1001)]) is none
}

test "nothing to move takes no trips" { expect loads([]) == some([]) }

test "the pieces add up to the job's tally" (job: Job) {
  (pieces, total) = (pieces_of(job), tally.of_job(job))
  expect pieces.sum(piece => piece.cubic_feet) == total.cubic_feet
  expect pieces.sum(piece => piece.pounds) == total.pounds
}

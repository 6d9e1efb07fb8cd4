import ./tally

const van = Truck { cubic_feet: 100, pounds: 1000, fee: 0, hourly: 0 }

fn loads(sizes: [(Size, Size)]) -> List<(Int, Int)>? {
  pieces = sizes.map(((cubic_feet, pounds)) => Piece { room_id: 1, cubic_feet, pounds })
  trips = try load(pieces, van)
  trips.map(trip => (Int(trip.cubic_feet), Int(trip.pounds)))
}

test "a truck can be filled to exactly its limits" {
  expect loads([(60, 400), (40, 600)]) == some([(100, 1000)])
}

test "one cubic foot or one pound more takes another trip" {
  expect loads([(60, 400), (41, 600)]) == some([(60, 400), (41, 600)])
  expect loads([(60, 400), (40, 601)]) == some([(60, 400), (40, 601)])
}

test "furniture isn't sawn in half to save a trip" {
  expect loads([(60, 1), (60, 1), (60, 1)]) == some([(60, 1), (60, 1), (60, 1)])
}

test "small things fill the gaps on earlier trips" {
  expect loads([(30, 1), (30, 1), (70, 1), (70, 1)]) == some([(100, 2), (100, 2)])
}

test "a truck that can't hold one of the pieces is no use" {
  expect loads([(1, 1), (101, 1)]) is none
  expect loads([(1, 1), (1, 1001)]) is none
}

test "nothing to move takes no trips" { expect loads([]) == some([]) }

test "the pieces add up to the job's tally" (job: Job) {
  (pieces, total) = (pieces_of(job), tally.of_job(job))
  expect pieces.sum(piece => piece.cubic_feet) == total.cubic_feet
  expect pieces.sum(piece => piece.pounds) == total.pounds
}

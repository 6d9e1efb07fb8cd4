// Draws each trip as a truck with its side cut away.
import ./loading { Trip }
import ./room { Room }
import ./room_color { room_color }
import ./stacking
import ./wording

const most_trips_drawn = 6

// A hold of this volume fills the picture.
const largest_drawn_cubic_feet = 1600.0

pub view Convoy(trips: [Trip]) {
  <div class="convoy">
    for at, trip in trips[..min(trips.size, most_trips_drawn)] key at {
      <TripFigure number={at + 1} trip={trip}/>
    }
    if trips.size > most_trips_drawn { <p>"and {trips.size - most_trips_drawn} more"</p> }
  </div>
}

pub view Legend(rooms: [Room]) {
  <ul class="legend" aria-label="Each room's color">
    for room in rooms if room.items.any(item => item.moving() > 0) {
      <li><span class="swatch" style.background-color={room_color(room.id)}></span>{room.name}</li>
    }
  </ul>
}

view TripFigure(number: Int, trip: Trip) {
  scale = min(F64(trip.truck.cubic_feet) / largest_drawn_cubic_feet, 1.0).sqrt()

  <figure style.width="{(78.0 * scale).round()}%">
    <LoadedTruck trip={trip}/>
    <figcaption>
      <b>"Trip {number}"</b>
      <span>
        "{wording.volume(trip.cubic_feet)} ({(100 * trip.cubic_feet).ceil_div(trip.truck.cubic_feet)}%)"
      </span>
      <span>
        "{wording.weight(trip.pounds)} ({(100 * trip.pounds).ceil_div(trip.truck.pounds)}%)"
      </span>
    </figcaption>
  </figure>
}

view LoadedTruck(trip: Trip) {
  <svg viewBox="0 0 320 128" aria-hidden="true">
    <path d="M8 100h300v10H8z" fill="#66737f"/>
    <path d="M256 104V40h28q5 0 8 5l14 25 7 3q4 2 4 7v24z" fill="#f2b544"/>
    <path d="M266 48h18l12 22h-30z" fill="#dcecf1"/>
    <path d="M266 79h8M311 84h6"/>
    <rect x="2" y="2" width="250" height="100" rx="4" fill="#fdf6e7"/>
    // In here the hold is a unit square, whose origin is the foot of the front wall.
    <g class="cargo" transform="translate(248 98) scale(-242 -92)">
      for at, block in stacking.blocks(trip) key at {
        <rect
          x={block.from_front}
          y={block.from_floor}
          width={block.depth}
          height={block.height}
          fill={room_color(block.room_id)}
        />
      }
    </g>
    for axle in [56, 282] {
      <circle cx={axle} cy="113" r="14" fill="#3b3129"/>
      <circle cx={axle} cy="113" r="6" fill="#cbd5da"/>
    }
  </svg>
}

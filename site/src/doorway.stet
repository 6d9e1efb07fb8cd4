// A sketch of the way from a front door, down its stairs and along the street to the truck.
import ./job { Access, max_carry_feet }
import ./tally { free_carry_feet }

const street = 130
const tallest_climb = 80
const tallest_flight = 20
const stairs_end = 96

pub view Doorway(access: Access) {
  rise = min(tallest_flight, tallest_climb / max(access.flights, 1))
  door = street - rise * access.flights
  truck = stairs_end + 44 + access.carry_feet * 190 / max_carry_feet

  <svg class="doorway" viewBox="0 0 420 140" aria-hidden="true">
    <path class="street" d="M-2 130h424v12H-2z"/>
    for flight in 0..access.flights {
      <Flight bottom={street - rise * flight} rise={rise} goes_left={flight % 2 == 0}/>
    }
    if access.has_elevator and access.flights > 0 {
      <rect class="elevator" x="18" y={door - 20} width="16" height={street - door + 20}/>
    }
    <g transform="translate(34 {door})">
      <path d="M0 0v-26h62V0z" fill="#fdf6e7"/>
      <path d="M-5 -26l36-18 36 18z" fill="#c8603f"/>
      <path d="M38 0v-19h12V0zM11 -19h14v10H11z" fill="#5aa9a2"/>
    </g>
    <g class="carry" class.long={access.carry_feet > free_carry_feet}>
      <line x1={stairs_end + 4} x2={truck - 4} y1="123" y2="123"/>
      <text x={(stairs_end + truck) / 2} y="115">"{access.carry_feet} ft"</text>
    </g>
    <g class="parked" transform="translate({truck} {street})">
      <path d="M0 -7v-33h54v33z" fill="#fdf6e7"/>
      <path d="M54 -7v-24h13l9 12v12z" fill="#f2b544"/>
      <circle cx="15" cy="-6" r="6" fill="#66737f"/>
      <circle cx="63" cy="-6" r="6" fill="#66737f"/>
    </g>
  </svg>
}

view Flight(bottom: Int, rise: Int, goes_left: Bool) {
  (foot, head) = if goes_left { (stairs_end, 34) } else { (34, stairs_end) }
  (tread, riser) = (F64(head - foot) / 5.0, F64(rise) / 5.0)
  steps = "v{-riser}h{tread}".repeat(5)

  <rect class="flight" x="34" y={bottom - rise} width="62" height={rise}/>
  <path d="M{foot} {bottom}{steps}" fill="none"/>
}

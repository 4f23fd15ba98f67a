// A tanker from the side, drawn to scale, under the sun or the moon. Ten units are a meter.
import ../../share/fit { Trip, in_meters }

const cab_length = 24.0

// Anything longer is drawn with a trailer's three axles, behind a tractor.
const longest_rigid = 120.0

pub view TankerPicture(trip: Trip) {
  live length = F64(trip.length) * 10.0
  live width = max(@length + 40.0, 240.0)
  live left = (@width - @length) / 2.0

  <svg class="scene {trip.light.name}-sky" viewBox="0 0 {@width} 92" aria-hidden="true">
    <rect class="sky" width={@width} height="92"/>
    <rect class="road" y="70" width={@width} height="22"/>
    <circle class="lamp" cx={@width - 22.0} cy="16" r="8"/>
    if trip.light is :dark {
      <circle class="sky" cx={@width - 18.0} cy="13" r="7"/>
      <path class="beam" d="M{@left + @length} 58 l40 -7 v19 h-18 z"/>
    }
    <g transform="translate({@left} 0)">
      <Tanker length={@length}/>
      <path class="measure" d="M0 77 v8 m0 -4 h{@length / 2.0 - 20.0} m40 0 H{@length} m0 -4 v8"/>
      <text x={@length / 2.0} y="84">{in_meters(trip.length)}</text>
    </g>
  </svg>
}

view Tanker(length: F64) {
  live tank_length = length - cab_length - 2.0

  <rect class="chassis" x="2" y="58" width={length - 4.0} height="5"/>
  <rect class="tank" y="35" width={@tank_length} height="24" rx="10"/>
  <rect class="stripe" x="1" y="46" width={@tank_length - 2.0} height="3"/>
  <g transform="translate({length - cab_length} 0)">
    <path class="cab" d="M0 64 V39 q0 -3 3 -3 h13 q3 0 4 3 l4 12 v13 z"/>
    <path class="window" d="M9 40 h8 l3.500 10 H9 z"/>
  </g>
  for i, x in axles(length) key i {
    <circle class="wheel" cx={x} cy="65" r="4"/>
  }
}

fn axles(length: F64) -> List<F64> {
  front = length - 12.0
  if length > longest_rigid {
    [14.0, 26.0, 38.0, front - 32.0, front]
  } else if length > 80.0 {
    [14.0, 26.0, front]
  } else {
    [12.0, front]
  }
}

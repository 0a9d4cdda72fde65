// Leaves the short streams out of a network, and keeps the rest joined up.

import ./grid { rounding }
import ./streams { Stream }

// The streams that are at least `min_length` long, and all that those drain through.
pub fn thin(take network: List<Stream>, min_length: F64) -> List<Stream> {
  stays = find_staying(network, min_length)
  positions = new_positions(stays)

  var thinned = List<Stream>()
  for at, stream in take network {
    if not stays[at] { continue }
    flows_into = stream.flows_into.map(next => positions[next])
    thinned.push(Stream { ..stream, flows_into })
  }

  thinned
}

// Follows the water down from each long stream, until it comes to one that's known to stay.
fn find_staying(network: [Stream], min_length: F64) -> List<Bool> {
  var stays = List.filled(network.size, false)
  for start, stream in network {
    var next: Size? = if stream.length >= min_length * (1.0 - rounding) { start } else { none }
    while next is some(at) and not stays[at] {
      stays[at] = true
      next = network[at].flows_into
    }
  }

  stays
}

// For each stream, how many of those before it stay.
fn new_positions(stays: [Bool]) -> List<Size> {
  var positions = List<Size>(), count = 0
  for does_stay in stays {
    positions.push(count)
    count += Int(does_stay)
  }

  positions
}

// Leaves the short streams out of a network, and keeps the rest joined up.

import ./grid { rounding }
import ./streams { Stream }

// The streams that are at least `min_length` long, and all that those drain through.
pub fn thin(take network: List<Stream>, min_length: F64) -> List<Stream> {
  proved require are_linked(network)
  claim is_thinned(result, old network, min_length)

  stays = find_staying(network, min_length)
  positions = new_positions(stays)

  spec whole = network
  spec var origins = List<Int>()
  var thinned = List<Stream>()
  for at, stream in take network {
    invariant thinned.size == origins.size and thinned.size == stays[..at].count(it => it)
    invariant every k, origin in origins {
      0 <= origin < at
        and stays[origin]
        and positions[origin] == k
        and is_same_stretch(thinned[k], whole[origin])
        and thinned[k].flows_into == whole[origin].flows_into.map(next => positions[next])
    }

    invariant every k in 1..origins.size { origins[k - 1] < origins[k] }
    invariant every i in 0..at {
      if stays[i] { origins.get(positions[i]) == i }
    }

    if not stays[at] { continue }
    flows_into = stream.flows_into.map(next => positions[next])
    thinned.push(Stream { ..stream, flows_into })
    spec origins = origins + [at]
  }

  prove is_drawn_from(thinned, whole, origins)
  prove has_just_the_needed(thinned, whole, origins, min_length)
  thinned
}

// Follows the water down from each long stream, until it comes to one that's known to stay.
fn find_staying(network: [Stream], min_length: F64) -> List<Bool> {
  proved require are_linked(network)
  claim result.size == network.size and is_closed(result, network, none)
  claim every i in 0..network.size {
    if is_long(network[i], min_length) { result[i] }
  }

  claim every i in 0..network.size {
    if result[i] { is_needed(result, network, min_length, i) }
  }

  var stays = List.filled(network.size, false)
  for start, stream in network {
    var next: Size? = if stream.length >= min_length * (1.0 - rounding) { start } else { none }
    while next is some(at) and not stays[at] {
      invariant stays.size == network.size and is_closed(stays, network, next)
      invariant every i in 0..=start {
        if is_long(network[i], min_length) { stays[i] or next == i }
      }

      invariant if next is some(i) {
        i < network.size and is_needed(stays, network, min_length, i)
      }

      stays[at] = true
      next = network[at].flows_into
    }
  }

  stays
}

// For each stream, how many of those before it stay.
fn new_positions(stays: [Bool]) -> List<Size> {
  claim result.size == stays.size
  claim every at, position in result { position == stays[..at].count(it => it) }

  var positions = List<Size>(), count = 0
  for does_stay in stays {
    positions.push(count)
    count += Int(does_stay)
  }

  positions
}

// Whether these are the streams of a network that a least length leaves.
pub spec fn is_thinned(thinned: [Stream], network: [Stream], min_length: F64) -> Bool {
  any origins: List<Int> {
    is_drawn_from(thinned, network, origins)
      and has_just_the_needed(thinned, network, origins, min_length)
  }
}

// Each stream is the one that `origins` gives the position of in the network. They're in the same
// order, and each flows into the same stream as it did there.
spec fn is_drawn_from(thinned: [Stream], network: [Stream], origins: [Int]) -> Bool {
  origins.size == thinned.size
    and (every k in 1..origins.size { origins[k - 1] < origins[k] })
    and every k, origin in origins {
      0 <= origin < network.size
        and is_same_stretch(thinned[k], network[origin])
        and if thinned[k].flows_into is some(next) {
          next < origins.size and network[origin].flows_into == origins[next]
        } else {
          network[origin].flows_into is none
        }
    }
}

// No long stream is left out, and a short one is only there if another flows into it.
spec fn has_just_the_needed(
  thinned: [Stream],
  network: [Stream],
  origins: [Int],
  min_length: F64,
) -> Bool {
  (every at, stream in network {
    if is_long(stream, min_length) { origins.has(at) }
  })
    and every k, stream in thinned {
      is_long(stream, min_length) or any above in thinned { above.flows_into == k }
    }
}

// This has its own figure for rounding, so that it checks the code's.
spec fn is_long(stream: Stream, min_length: F64) -> Bool {
  stream.length >= min_length * (1.0 - 1e-12)
}

spec fn is_same_stretch(a: Stream, b: Stream) -> Bool {
  a.cells == b.cells
    and identical(a.length, b.length)
    and identical(a.area, b.area)
    and a.coverage == b.coverage
}

spec fn are_linked(network: [Stream]) -> Bool {
  every stream in network {
    if stream.flows_into is some(next) { next < network.size }
  }
}

// Each stream that stays flows into one that stays too, or into `pending`, or off the map.
spec fn is_closed(stays: [Bool], network: [Stream], pending: Size?) -> Bool {
  every at, stream in network {
    if stays.get(at) == true and stream.flows_into is some(next) {
      stays.get(next) == true or pending == next
    }
  }
}

spec fn is_needed(stays: [Bool], network: [Stream], min_length: F64, at: Int) -> Bool {
  network.get(at) is some(stream) and is_long(stream, min_length)
    or any above in 0..network.size { stays.get(above) == true and network[above].flows_into == at }
}

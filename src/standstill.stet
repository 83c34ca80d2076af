// Tells a phone that's drifting at a standstill from one that's traveling.
import ./chain { is_chain }
import ./fixes { Fix, can_reach, distance, is_plausible }
import ./regions { SpeedLimit }

// Staying this close for this long is about a walking pace.
const radius_millimeters = 30_000
const min_duration = 20s

// Returns the position of the last fix in the standstill that begins at `first`, or `first` if none
// does. The caller bills the hop from `first` to the fix after the standstill, so a crawl through
// traffic loses no distance.
pub fn last_position(chain: [Fix], first: Size, limit: SpeedLimit) -> Size {
  require first < chain.size
  proved require is_chain(chain, limit)
  claim first <= result < chain.size
  claim if result + 1 < chain.size { is_plausible(chain[first], chain[result + 1], limit) }

  var last = first
  while last + 1 < chain.size and distance(chain[first], chain[last + 1]) <= radius_millimeters {
    last += 1
  }

  if chain[last].time - chain[first].time < min_duration { return first }

  // A shortcut is no faster than the hops that it replaces, but floats can't promise that.
  if chain.get(last + 1) is some(next) and not can_reach(chain[first], next, limit) { return first }
  last
}

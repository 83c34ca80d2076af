// The regions. Each one's tariff is in the Go module, under the same name.

// In kilometers an hour.
pub type SpeedLimit = u8

// The limit is the fastest that a motorcycle can plausibly go there, and not the legal one.
pub table Region | speed_limit: SpeedLimit {
  jakarta        | 90
  bandung        | 80
  surabaya       | 100
  denpasar       | 80
  makassar       | 110
}

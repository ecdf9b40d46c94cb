// An endless supply of fresh packets, at a steady rate.
import rate_limit { Bucket, BucketLimit }
import ./fountain { Manifest, Packet, Source }
import ./wire { Rate }

pub type Spout { source: Source, next_seed: u64, pace: BucketLimit, allowance: Bucket }

// A *tick* is 5 ms. No timer keeps up with a shorter one, and a tick's packets are few enough for a
// receiver's socket to hold.
const ticks_per_second = 200

pub fn packets_per_tick(rate: Int) -> Int { rate.ceil_div(ticks_per_second) }

// It starts at a random seed, so that a receiver can add these packets to an earlier spout's.
pub fn Spout.new(take source: Source, rate: Rate) -> Spout {
  // The bucket has room for one extra, so that what falls due while a timer is late isn't lost.
  pace = BucketLimit { n: rate, per: 1s, burst: packets_per_tick(rate) + 1 }
  now = Clock.monotonic()
  var allowance = Bucket.full(pace, now)
  _ = allowance.try_take(pace, now)
  Spout { source, next_seed: u64(Random.below(1 << 62)), pace, allowance }
}

pub fn Spout.manifest(self) -> Manifest { @source.manifest }

pub fn Spout.rate(self) -> Rate { @pace.n }

// Returns the packets that the rate allows by now.
pub fn Spout.pour(edit self, now: MonotonicTime) -> List<Packet> {
  // Each packet has the next seed, so none is ever repeated.
  claim every at, packet in result { packet.seed == old @next_seed + at }
  claim @next_seed == old @next_seed + result.size

  var count = 0
  while @allowance.try_take(@pace, now) is :allowed { count += 1 }

  @draw(count)
}

// Returns that many packets, for a caller that keeps a slower pace of its own.
pub fn Spout.draw(edit self, count: Size) -> List<Packet> {
  claim every at, packet in result { packet.seed == old @next_seed + at }
  claim @next_seed == old @next_seed + result.size

  var packets = List<Packet>()
  for _ in 0..count {
    packets.push(@source.packet(@next_seed))
    @next_seed += 1
  }

  packets
}

pub fn Spout.time_to_next(self, now: MonotonicTime) -> Duration {
  if @allowance.remaining(@pace, now) > 0 { 0s } else { @allowance.time_until_refill(@pace, now) }
}

// The instrument's server. README.md describes its protocol.
import json { Json }
import rate_limit
import web
import ./scans { Loss, Points, Reading, Scan, ScanId, Sweep }
import ./units { Current, Nanoamps, Potential }

pub type Instrument { api: web.Client }

pub type Interval = Duration where 1ms <= it <= 24h, "must be from 1ms to 24h"
pub type Attempts = Int where it >= 1

// Requests, including retries, are at least `interval` apart. When the server throttles one, the
// client also holds back all later ones for as long as it was asked to.
pub fn at(url: Url, interval: Interval, attempts: Attempts) -> Instrument {
  retry = web.Retry {
    max_attempts: attempts,
    statuses: [408, 429, 500, 502, 503, 504],
    first_delay: 1s,
    max_delay: 30s,
    time_limit: forever,  // Without this, the client gives up when it's asked to wait for minutes.
    budget: false,  // The rate already spares the server, so every chunk gets all of its attempts.
  }

  max_rate = rate_limit.WindowLimit { n: 1, per: interval }

  // When a reused connection is dropped, the client may resend without waiting for its turn.
  network = web.Network { reuse: :never }
  Instrument { api: web.Client { site: web.site(url), timeout: 10s, retry, max_rate, network } }
}

// A scan that the server offers. Each chunk has `chunk_points` readings, except perhaps the last.
pub data Offer is Json { id: ScanId, sweep: Sweep, chunk_points: Points }

data Listing is Json { scans: List<Offer> }

// The currents are floats so that they may have any number of digits.
data Chunk is Json { start_mv: Potential, currents_na: List<F64?> }

pub fn Instrument.list_scans(self, sample: Str) -> List<Offer> {
  @get<Listing>("/scans?sample={sample}").scans
}

// Asks for every chunk. One that can't be had leaves a gap, and the others are still fetched.
pub fn Instrument.pull(self, sample: Str, offer: Offer) -> Scan {
  sweep = offer.sweep
  var readings = List<Reading>()
  for index in 0..sweep.points.ceil_div(offer.chunk_points) {
    start = sweep.potential(readings.size)
    count = min(offer.chunk_points, sweep.points - readings.size)
    path: Url = "/chunk?sample={sample}&scan={offer.id}&index={index}"
    readings.append(@get<Chunk>(path).readings(start, count) catch loss {
      List.filled(count, Reading.lost(loss))
    })
  }

  Scan { sweep, readings }
}

// A chunk that starts elsewhere or has another size is refused whole, since its currents would land
// on the wrong potentials, and could close up a gap.
fn Chunk.readings(self, start: Potential, count: Int) -> List<Reading> {
  claim if succeeds { @start_mv == start and result.size == count }
  claim if succeeds {
    every index, sent in @currents_na { (sent is none) == (result[index] is :lost(_)) }
  }

  if @start_mv != start or @currents_na.size != count { fail Loss.malformed }

  var readings = List<Reading>()
  for sent in @currents_na {
    readings.push(if sent is some(value) { :fetched(to_current(value)) } else { :lost(:missing) })
  }

  readings
}

fn to_current(value: F64) -> Current {
  rounded = Nanoamps.from_float(value, :half_even) else fail Loss.malformed
  Current.of(rounded) else fail Loss.malformed
}

fn Instrument.get<T: Json + Owned>(self, path: Url) -> T {
  match @api.send(path, web.Request {}) {
    :response(response) => {
      if response.status != 200 { fail loss_for_status(response.status) }
      json.decode<T>(response.body) catch e {
        Log.line("peak-puller: the server's answer is malformed: {e}")
        fail Loss.malformed
      }
    }
    :too_large(_, _) => fail Loss.too_large
    :invalid(_) => fail Loss.not_sendable
    :not_sent(_) | :lost(_) | :truncated(_, _) | :timed_out | :canceled(_) => fail Loss.no_answer
  }
}

fn loss_for_status(status: u16) -> Loss {
  match status {
    404 | 410 => :missing
    429 => :throttled
    else => :status(status)
  }
}

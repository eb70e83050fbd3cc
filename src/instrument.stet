// The instrument's server. README.md describes its protocol.
import json { Json }
import rate_limit
import web { SendResult }
import ./pace { Interval, Turns }
import ./scans { Loss, Points, Reading, Scan, ScanId, Sweep }
import ./units { Current, Nanoamps, Potential }

pub type Instrument { api: web.Client, interval: Interval, retry: web.Retry }

pub type Attempts = Int where it >= 1

const answer_time_limit = 10s

// Without `truncate_body`, an error whose body is cut off or too large would lose its Retry-After.
const request = web.Request { max_body: 16 << 20, truncate_body: true }

pub fn at(url: Url, interval: Interval, attempts: Attempts) -> Instrument {
  retry = web.Retry {
    max_attempts: attempts,
    statuses: [408, 429, 500, 502, 503, 504],
    first_delay: 1s,
    max_delay: 30s,
    respect_retry_after: false,  // `attempt` does that, since it has to after the last one too.
    retry_truncated: true,
  }

  // When a reused connection is dropped, the client may resend without waiting for its turn.
  network = web.Network { reuse: :never }
  Instrument { api: web.Client { site: web.site(url), network }, interval, retry }
}

// A scan that the server offers. Each chunk has `chunk_points` readings, except perhaps the last.
pub data Offer is Json { id: ScanId, sweep: Sweep, chunk_points: Points }

data Listing is Json { scans: List<Offer> }

// The currents are floats so that they may have any number of digits.
data Chunk is Json { start_mv: Potential, currents_na: List<F64?> }

pub fn Instrument.list_scans(self, sample: Str) -> List<Offer> {
  @get<Listing>("/scans?sample={sample}").scans
}

// Asks for every chunk. One that can't be had leaves a gap, and the others are still fetched.
pub fn Instrument.pull(self, sample: Str, offer: Offer) -> Scan {
  sweep = offer.sweep
  var readings = List<Reading>()
  for index in 0..sweep.points.ceil_div(offer.chunk_points) {
    start = sweep.potential(readings.size)
    count = min(offer.chunk_points, sweep.points - readings.size)
    path: Url = "/chunk?sample={sample}&scan={offer.id}&index={index}"
    readings.append(@get<Chunk>(path).readings(start, count) catch loss {
      List.filled(count, Reading.lost(loss))
    })
  }

  Scan { sweep, readings }
}

// A chunk that starts elsewhere or has another size is refused whole, since its currents would land
// on the wrong potentials, and could close up a gap.
fn Chunk.readings(self, start: Potential, count: Int) -> List<Reading> {
  claim if succeeds { @start_mv == start and result.size == count }
  claim if succeeds {
    every index, sent in @currents_na { (sent is none) == (result[index] is :lost(_)) }
  }

  if @start_mv != start or @currents_na.size != count { fail Loss.malformed }

  var readings = List<Reading>()
  for sent in @currents_na {
    readings.push(if sent is some(value) { :fetched(to_current(value)) } else { :lost(:missing) })
  }

  readings
}

fn to_current(value: F64) -> Current {
  rounded = Nanoamps.from_float(value, :half_even) else fail Loss.malformed
  Current.of(rounded) else fail Loss.malformed
}

fn Instrument.get<T: Json + Owned>(self, path: Url) -> T {
  match web.with_retries(request, @retry, () => @attempt(path)) {
    :response(response) => {
      if response.status != 200 { fail loss_for_status(response.status) }
      if response.truncated { fail Loss.too_large }
      json.decode<T>(response.body) catch e {
        Log.line("peak-puller: the server's answer is malformed: {e}")
        fail Loss.malformed
      }
    }
    :too_large(_, _) => fail Loss.too_large
    :invalid(_) => fail Loss.not_sendable
    :not_sent(_) | :lost(_) | :truncated(_, _) | :timed_out | :canceled(_) => fail Loss.no_answer
  }
}

// Sends a request once, in its turn, and holds back the next for as long as the answer asks. It
// uses `open` because `send` drops the headers of a 2xx whose body breaks off.
fn Instrument.attempt(self, path: Url) -> SendResult {
  claim web.Client.open.calls.size <= 1
  claim before web.Client.open(_, _, _, _) { last rate_limit.wait_for_turn returned _ }

  // However the request ends, its answer is used to hold back the next.
  claim after web.Client.open(_, _, _, _) returned call {
    any pace.hold_back(answer, _) returned _ {
      answer is :response(response) and identical(response, call.response)
    }
  }

  claim after web.Client.open(_, _, _, _) failed failure {
    any pace.hold_back(answer, _) returned _ { identical(answer, failure) }
  }

  rate_limit.wait_for_turn(Turns) catch reason { return :not_sent(:no_turn(reason)) }
  call = @api.open(path, request, time_limit: answer_time_limit) catch answer {
    pace.hold_back(answer, @interval)
    return answer
  }

  pace.hold_back(:response(call.response), @interval)
  :response(read_body(call)) catch answer { answer }
}

fn read_body(take call: web.Call) -> web.Response {
  if call.response.content_length() is some(size) and size > request.max_body {
    fail SendResult.too_large(call.response.status, :body)
  }

  var body = List<u8>(), piece = List<u8>()
  while call.next(edit piece) { body.extend(piece) }
  web.Response { ..call.response, body }
}

fn loss_for_status(status: u16) -> Loss {
  match status {
    404 | 410 => :missing
    429 => :throttled
    else => :status(status)
  }
}

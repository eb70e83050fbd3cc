// The instrument's server. README.md describes its protocol.
import json { Json }
import rate_limit
import web { SendResult }
import ./pace { Interval, Turns }
import ./scans { Loss, Points, Reading, Scan, ScanId, Sweep, position }
import ./units { Current, Nanoamps, Potential }

pub type Instrument { api: web.Client, interval: Interval, retry: web.Retry }

pub type Attempts = Int where it >= 1

const answer_time_limit = 10s

// Without `truncate_body`, an error whose body is cut off or too large would lose its Retry-After.
// Without `allow_close_delimited`, an https answer with no length could be refused though it's
// whole.
const request = web.Request { max_body: 16 << 20, truncate_body: true, allow_close_delimited: true }

pub fn at(url: Url, interval: Interval, attempts: Attempts) -> Instrument {
  retry = web.Retry {
    max_attempts: attempts,
    statuses: [408, 429, 500, 502, 503, 504],
    first_delay: 1s,
    max_delay: 30s,
    respect_retry_after: false,  // `attempt` does that, since it has to after the last one too.
    retry_truncated: true,
  }

  // When a reused connection is dropped, the client may resend without waiting for its turn.
  network = web.Network { reuse: :never }
  Instrument { api: web.Client { site: web.site(url), network }, interval, retry }
}

// A scan that the server offers. Each chunk has `chunk_points` readings, except perhaps the last.
pub data Offer is Json { id: ScanId, sweep: Sweep, chunk_points: Points }

data Listing is Json { scans: List<Offer> }
  where Set.of(scans.map(offer => offer.id)).size == scans.size, "two scans have the same id"

// The currents are floats so that they may have any number of digits.
data Chunk is Json { start_mv: Potential, currents_na: List<F64?> }

pub fn Instrument.list_scans(self, sample: Str) -> List<Offer> {
  claim if succeeds {
    any Instrument.get<Listing>(_, _) returned listing { listing.scans == result }
  }

  claim if fails { Instrument.get<Listing>(_, _) failed _ }

  // A chunk is asked for by its scan's id, so no scan's readings can pass for another's.
  claim if succeeds { result.all_distinct(offer => offer.id) }

  @get<Listing>("/scans?sample={sample}").scans
}

// Asks for every chunk. One that can't be had leaves a gap, and the others are still fetched.
pub fn Instrument.pull(self, sample: Str, offer: Offer) -> Scan {
  claim result.sweep == offer.sweep

  // Each of this scan's chunks is fetched once, in order, and together they cover its sweep.
  claim before Instrument.fetch_chunk(_, of_sample, of_scan, index) {
    of_sample == sample and of_scan == offer.id and index == Instrument.fetch_chunk.calls.size
  }

  claim Instrument.fetch_chunk.calls.size == offer.sweep.points.ceil_div(offer.chunk_points)

  // A chunk's part of the scan is just what the server sent, or else is lost, with the reason.
  claim every Instrument.fetch_chunk(_, _, _, index) returned chunk {
    is_joined(result.readings, offer, index, chunk)
  }

  claim every Instrument.fetch_chunk(_, _, _, index) failed loss {
    is_lost(result.readings, offer, index, loss)
  }

  // No current is made up, or moved to another potential.
  claim every point, reading in result.readings {
    if reading is :fetched(current) {
      any Instrument.fetch_chunk(_, _, _, _) returned chunk {
        was_sent(chunk, offer.sweep, point, current)
      }
    }
  }

  sweep = offer.sweep
  var readings = List<Reading>()
  for index in 0..sweep.points.ceil_div(offer.chunk_points) {
    invariant readings.size == min(index * offer.chunk_points, sweep.points)

    start = sweep.potential(readings.size)
    count = min(offer.chunk_points, sweep.points - readings.size)
    readings.append(@fetch_chunk(sample, offer.id, index).readings(start, count) catch loss {
      List.filled(count, Reading.lost(loss))
    })
  }

  Scan { sweep, readings }
}

fn Instrument.fetch_chunk(self, sample: Str, scan_id: Str, index: Int) -> Chunk {
  claim if succeeds {
    any Instrument.get<Chunk>(_, _) returned chunk { identical(chunk, result) }
  }

  claim if fails { Instrument.get<Chunk>(_, _) failed _ }

  @get<Chunk>("/chunk?sample={sample}&scan={scan_id}&index={index}")
}

// A chunk that starts elsewhere or has another size is refused whole, since its currents would land
// on the wrong potentials, and could close up a gap.
fn Chunk.readings(self, start: Potential, count: Int) -> List<Reading> {
  claim if succeeds { @start_mv == start and result.size == count }
  claim if succeeds {
    every index, sent in @currents_na { (sent is none) == (result[index] is :lost(_)) }
  }

  claim if is_well_formed(self, start.units, count) {
    succeeds and every index, sent in @currents_na { is_reading_of(sent, result[index]) }
  } else {
    fails Loss.malformed
  }

  if @start_mv != start or @currents_na.size != count { fail Loss.malformed }

  var readings = List<Reading>()
  for sent in @currents_na {
    readings.push(if sent is some(value) { :fetched(to_current(value)) } else { :lost(:missing) })
  }

  readings
}

fn to_current(value: F64) -> Current {
  rounded = Nanoamps.from_float(value, :half_even) else fail Loss.malformed
  Current.of(rounded) else fail Loss.malformed
}

fn Instrument.get<T: Json + Owned>(self, path: Url) -> T {
  // Only a whole answer with the status 200 is used.
  claim if succeeds {
    any web.with_retries(_, _, _) returned answer {
      answer is :response(response)
        and response.status == 200
        and not response.truncated
        and any json.decode<T>(text) returned decoded {
          text == response.body and identical(decoded, result)
        }
    }
  }

  // The server is asked, and such an answer is only refused if it can't be decoded.
  claim if fails {
    any web.with_retries(_, _, _) returned answer {
      if answer is :response(response)
          and response.status == 200
          and not response.truncated
          and not response.broke_off() {
        any json.decode<T>(text) failed _ { text == response.body }
      }
    }
  }

  match web.with_retries(request, @retry, () => @attempt(path)) {
    :response(response) => {
      if response.status != 200 { fail loss_for_status(response.status) }
      if response.broke_off() { fail Loss.no_answer }
      if response.truncated { fail Loss.too_large }
      json.decode<T>(response.body) catch e {
        Log.line("peak-puller: the server's answer is malformed: {e}")
        fail Loss.malformed
      }
    }
    :too_large(_, _) => fail Loss.too_large
    :invalid(_) => fail Loss.not_sendable
    :not_sent(_) | :lost(_) | :truncated(_, _) | :timed_out | :canceled(_) => fail Loss.no_answer
  }
}

// Sends a request once, in its turn, and holds back the next for as long as the answer asks. It
// uses `open` because `send` drops the headers of a 2xx whose body breaks off.
fn Instrument.attempt(self, path: Url) -> SendResult {
  claim web.Client.open.calls.size <= 1
  claim before web.Client.open(_, _, _, _) { last rate_limit.wait_for_turn returned _ }

  // However the request ends, its answer is used to hold back the next.
  claim after web.Client.open(_, _, _, _) returned call {
    any pace.hold_back(answer, _) returned _ {
      answer is :response(response) and identical(response, call.response)
    }
  }

  claim after web.Client.open(_, _, _, _) failed failure {
    any pace.hold_back(answer, _) returned _ { identical(answer, failure) }
  }

  rate_limit.wait_for_turn(Turns) catch reason { return :not_sent(:no_turn(reason)) }
  call = @api.open(path, request, time_limit: answer_time_limit) catch answer {
    pace.hold_back(answer, @interval)
    return answer
  }

  pace.hold_back(:response(call.response), @interval)
  head = copy call.response
  :response(read_body(call)) catch answer {
    // The headers are kept with a body that broke off, since they may forbid another attempt.
    :truncated(_, cause) = answer else return answer
    :response(web.Response { ..head, truncated: true, end: :broke_off(cause) })
  }
}

fn read_body(take call: web.Call) -> web.Response {
  if call.response.content_length() is some(size) and size > request.max_body {
    fail SendResult.too_large(call.response.status, :body)
  }

  var body = List<u8>(), piece = List<u8>()
  while call.next(edit piece) { body.extend(piece) }

  // If only the connection's closing marked the end, only the JSON can show that it came too soon.
  if call.response is web.Response { status: 200, maybe_truncated: true, truncated: false, .. }
      and is_unfinished_json(body) {
    fail SendResult.truncated(200, :ended_early)
  }

  web.Response { ..call.response, body }
}

// Whether the body isn't JSON, but could be the start of it.
fn is_unfinished_json(body: [u8]) -> Bool {
  _ = json.parse(body) catch e {
    text = body.trim_partial_char().utf8() else return false
    start = text.trim_prefix("\u{feff}")
    return e.cause is :not_json and (start.is_blank() or json.complete_partial(start) is not none)
  }

  false
}

fn loss_for_status(status: u16) -> Loss {
  match status {
    404 | 410 => :missing
    429 => :throttled
    else => :status(status)
  }
}

spec fn is_well_formed(chunk: Chunk, start: Int, count: Int) -> Bool {
  chunk.start_mv.units == start
    and chunk.currents_na.size == count
    and every sent in chunk.currents_na {
      if sent is some(value) {
        Nanoamps.from_float(value, :half_even) is some(rounded)
          and -100_000_000 <= rounded <= 100_000_000
      }
    }
}

spec fn is_reading_of(sent: F64?, reading: Reading) -> Bool {
  if sent is some(value) {
    reading is :fetched(current)
      and Nanoamps.from_float(value, :half_even) is some(rounded)
      and rounded == current
  } else {
    reading == :lost(:missing)
  }
}

// The points of the sweep that the chunk with this index is for: the first, and the one after the
// last.
spec fn first_point(offer: Offer, index: Int) -> Int { index * offer.chunk_points }

spec fn end_point(offer: Offer, index: Int) -> Int {
  min((index + 1) * offer.chunk_points, offer.sweep.points)
}

spec fn is_lost(readings: [Reading], offer: Offer, index: Int, loss: Loss) -> Bool {
  first = first_point(offer, index)
  end = end_point(offer, index)
  0 <= first < end <= readings.size and every point in first..end { readings[point] == :lost(loss) }
}

spec fn is_joined(readings: [Reading], offer: Offer, index: Int, chunk: Chunk) -> Bool {
  first = first_point(offer, index)
  end = end_point(offer, index)
  if is_well_formed(chunk, position(offer.sweep, first), end - first) {
    0 <= first < end <= readings.size and every point in first..end {
      is_reading_of(chunk.currents_na[point - first], readings[point])
    }
  } else {
    is_lost(readings, offer, index, :malformed)
  }
}

// Whether a chunk gives this current for the potential of this point.
spec fn was_sent(chunk: Chunk, sweep: Sweep, point: Int, current: Current) -> Bool {
  any offset, sent in chunk.currents_na {
    chunk.start_mv.units + sweep.step.units * offset == position(sweep, point)
      and is_reading_of(sent, :fetched(current))
  }
}

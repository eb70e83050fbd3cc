// When the server may be asked again.
import rate_limit
import time
import web { Response, SendResult }

pub type Interval = Duration where 1ms <= it <= 24h, "must be from 1ms to 24h"

// Every request waits for its turn here, whether it's a first attempt or a retry.
pub shared port Turns = rate_limit.Limiter

pub fn turns(interval: Interval) -> rate_limit.Limiter {
  rate_limit.Limiter.new(rate_limit.WindowLimit { n: 1, per: interval }, margin(interval))
}

// The time that a request is given to reach the server.
fn margin(interval: Interval) -> Duration { min(interval / 10, 1s) }

// Call this as soon as a request has been answered, or has failed.
pub fn hold_back(answer: SendResult, interval: Interval) {
  claim any Clock.now() returned now {
    any Turns.pause(pause) returned _ { is_long_enough(pause, answer, now) }
  }

  // A server that's throttling gets a rest, unless it can be seen to have named its own wait.
  claim if answer.status() == some(429) and not has_retry_after(answer) {
    any Turns.pause(pause) returned _ { pause >= 1s }
  }

  Turns.pause(pause_after(answer, interval, Clock.now()))
}

// A turn starts before connecting, which may be slow, so the interval is also counted from when the
// request reached the server. With no response to say when that was, it's counted from now.
fn pause_after(answer: SendResult, interval: Interval, now: Moment) -> Duration {
  claim result <= 24h
  claim is_long_enough(result, answer, now)

  :response(response) = answer else {
    // There are no headers to read, but these statuses are likely to have asked for a wait.
    hidden_wait = if answer.status() is some(429 | 503) { unreadable_wait } else { 0s }
    return max(interval, hidden_wait)
  }

  unnamed_wait = if response.status == 429 { throttled_wait } else { 0s }
  since_arrival = max(response.timing.first_byte - margin(interval), 0s)
  max(interval - since_arrival, asked_wait(response, now) else unnamed_wait)
}

const longest_wait = 24h

// The wait after a 429 that doesn't say how long to wait.
const throttled_wait = 1s

// What stands in for a wait that can't be read.
const unreadable_wait = 30s

// Returns the longest wait that an answer asks for, whatever its status.
fn asked_wait(response: Response, now: Moment) -> Duration? {
  sent_at = server_time(response, now)

  // `headers.all` would leave out a value that isn't UTF-8.
  response.headers.raw()
    .filter(((name, _)) => name.equals_no_case_ascii("retry-after"))
    .map(((_, value)) => read_wait(value, sent_at, now))
    .max()
}

// A date is by the server's clock, which may not agree with ours. If the server's time isn't known,
// our clock may only lengthen the wait, since it could show that date as already past.
fn read_wait(retry_after: [u8], sent_at: Moment?, now: Moment) -> Duration {
  if time.parse_retry_after(retry_after, sent_at, longest_wait) is some(wait) { return wait }
  by_our_clock = time.parse_retry_after(retry_after, now, longest_wait) else return unreadable_wait
  max(by_our_clock, unreadable_wait)
}

// HTTP only allows "GMT", but some servers' libraries write these.
const gmt_aliases: List<Text> = ["-0000", "+0000", "UTC"]

// Returns the time in an answer's Date, or none if that can't be read. With no Date, it's `now`.
fn server_time(response: Response, now: Moment) -> Moment? {
  claim if response.headers.bytes("date") is some(date) {
    if time.parse_http(date, now) is some(moment) { result == moment }
  } else {
    result == now
  }

  // `header` would take a Date that isn't UTF-8 for none at all.
  date = response.headers.bytes("date") else return now
  if time.parse_http(date, now) is some(moment) { return moment }
  zone = try gmt_aliases.first_where(alias => date.ends_with_no_case_ascii(alias))
  time.parse_http(concat([date[..date.size - zone.size], "GMT"]), now)
}

// Whether a pause covers every Retry-After in the answer, or a day if that's shorter. 30 s stand in
// for one that can't be read, and for any that a 429 or a 503 may have in headers that can't be.
// Beside a Date that can't be read, a date is covered for 30 s, and by our clock too.
spec fn is_long_enough(pause: Duration, answer: SendResult, now: Moment) -> Bool {
  if answer is :response(response) {
    sent_at = server_time(response, now)
    every field in response.headers.raw() {
      if field.0.equals_no_case_ascii("retry-after") {
        if time.parse_retry_after(field.1, sent_at, 24h) is some(wait) {
          pause >= wait
        } else {
          pause >= 30s and pause >= (time.parse_retry_after(field.1, now, 24h) else 0s)
        }
      }
    }
  } else {
    if answer.status() is some(429 | 503) { pause >= 30s }
  }
}

spec fn has_retry_after(answer: SendResult) -> Bool {
  answer is :response(response)
    and any field in response.headers.raw() { field.0.equals_no_case_ascii("retry-after") }
}

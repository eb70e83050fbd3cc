// When the server may be asked again.
import rate_limit
import time
import web { Response }

pub type Interval = Duration where 1ms <= it <= 24h, "must be from 1ms to 24h"

// Every request waits for its turn here, whether it's a first attempt or a retry.
pub shared port Turns = rate_limit.Limiter

pub fn turns(interval: Interval) -> rate_limit.Limiter {
  rate_limit.Limiter.new(rate_limit.WindowLimit { n: 1, per: interval })
}

const longest_wait = 24h

// The wait after a 429 that doesn't say how long to wait.
const throttled_wait = 1s

// Returns the wait that an answer asks for, whatever its status.
pub fn asked_wait(response: Response, now: Moment) -> Duration {
  // A date is by the server's clock, which may not agree with ours.
  server_time = time.parse_http(response.header("date") else "", now) else now
  if response.retry_after(server_time, longest_wait) is some(wait) { return wait }
  if response.status == 429 { throttled_wait } else { 0s }
}

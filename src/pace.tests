// How long a pull leaves between its requests, as the server sees them.
import client
import fake_net
import test_peers { Step, with_peers }
import ./instrument { Attempts }
import ./scans { Loss }
import ./scripted_server {
  answer, answer_bytes, both_lost, converse, first_chunk, last_chunk, lasts, left_open,
  middle_after, middle_chunk, offer, send_and_close, throttle, waits,
}

with fake_net, Http = client.new_pool(quiet: true), Turns = turns(200ms)

const retried_statuses = [408, 429, 500, 502, 503, 504]

// Returns the wait before the next chunk, after one that gets this reply and isn't asked for again.
fn wait_after(reply: List<Step>, attempts: Attempts = 1) -> Int {
  waits([first_chunk(), reply, last_chunk()], attempts)[1]
}

// Returns the waits after both attempts at a chunk that gets this reply twice.
fn waits_after_twice(reply: List<Step>) -> List<Int> {
  copy waits([first_chunk(), reply, reply, last_chunk()], attempts: 2)[1..]
}

// Returns how long after a pull's start its second request comes, if the first gets this reply.
fn second_request_ms(reply: List<Step>) -> Int {
  script = [reply, middle_chunk(), last_chunk()]
  (_, requests) = converse(script, attempts: 1, server => server.pull("s", offer))
  requests[1].at_ms
}

test "requests are an interval apart, and not much more" {
  expect waits([first_chunk(), middle_chunk(), last_chunk()]).all(wait => 200 <= wait <= 250)
}

test "a throttled request is sent again when the server's wait is over" {
  expect 90_000 <= waits([first_chunk(), throttle(90), middle_chunk(), last_chunk()])[1] <= 91_000
  expect waits([first_chunk(), throttle(0), middle_chunk(), last_chunk()])[1] >= 200
}

test "the wait after a chunk's last attempt holds back the next chunk" {
  expect waits([first_chunk(), throttle(1), throttle(1), throttle(60), last_chunk()])[3] >= 60_000
}

test "with one attempt, the server's wait still holds back the next chunk" {
  expect wait_after(throttle(60)) >= 60_000
}

test "a request that's dropped isn't sent again out of turn" {
  kept_open = left_open(first_chunk())
  dropped = [Step { action: :close }]
  expect waits([kept_open, dropped, middle_chunk(), last_chunk()]).all(wait => wait >= 200)
  expect waits([kept_open, dropped, last_chunk()], attempts: 1).all(wait => wait >= 200)
}

test "a wait holds back both the retry and the next chunk, whatever the status" {
  reply = answer(each(retried_statuses), "retry-after: 3")
  expect waits_after_twice(reply).all(wait => lasts(wait, 3s))
}

test "a wait holds back the next chunk after an answer that isn't retried" {
  reply = answer(each(200, 204, 302, 403, 404, 501), "retry-after: 3")
  expect lasts(wait_after(reply, attempts: 3), 3s)
}

test "if a proxy and the server each ask for a wait, the longer one is kept" {
  reply = answer(429, "retry-after: 1\r\nretry-after: 30")
  expect waits_after_twice(reply).all(wait => lasts(wait, 30s))
}

test "a wait is kept when the answer's body is cut off or too large" {
  cut_off = answer(each(200, 429, 500), "retry-after: 3", "content-length: 9\r\n\r\nab")
  expect waits_after_twice(cut_off).all(wait => lasts(wait, 3s))

  too_large = answer(each(200, 403), "retry-after: 3", "content-length: 99999999\r\n\r\nab")
  expect lasts(wait_after(too_large, attempts: 3), 3s)
}

test "an error that's too large is still retried, after its wait" {
  too_large = answer(each(429, 500), "retry-after: 3", "content-length: 99999999\r\n\r\nab")
  expect waits_after_twice(too_large).all(wait => lasts(wait, 3s))
}

test "a wait is kept when the answer's body stalls" {
  stalled = answer(each(200, 429, 500), "retry-after: 60", "content-length: 9\r\n\r\nab")
  expect waits_after_twice(left_open(stalled)).all(wait => 60_000 <= wait <= 70_050)
}

test "a wait that came with a list of scans holds back the next sample" {
  replies = [answer(500, "retry-after: 3"), answer(404)]
  (_, requests) = converse(replies, attempts: 1, server => {
    expect server.list_scans("a") fails Loss.status(500)
    expect server.list_scans("b") fails Loss.missing
  })

  expect lasts(requests[1].at_ms - requests[0].at_ms, 3s)
}

test "a wait may last until a date" {
  start = Clock.now()
  until = Moment.from_seconds(start.seconds() + 60)
  reply = answer(each(retried_statuses), "retry-after: {time.format_http(until)}")
  expect lasts(second_request_ms(reply), until - start)
}

test "a date is read by the server's clock, even if that's wrong" {
  server_time = Clock.now() + each(-1h, 0s, 1h)
  dates =
    "date: {time.format_http(server_time)}\r\nretry-after: {time.format_http(server_time + 1m)}"
  expect waits_after_twice(answer(each(429, 500), dates)).all(wait => lasts(wait, 1m))
}

fn date_in(zone: Str, moment: Moment) -> Text { time.format_http(moment).replace("GMT", zone) }

test "a slow server's Date is read if its zone means GMT, and otherwise its wait is 30 s" {
  sent_at = Clock.now() - 1h
  (date, expected) = each(
    (date_in("GMT", sent_at), 20s),
    (date_in("-0000", sent_at), 20s),
    (date_in("+0000", sent_at), 20s),
    (date_in("UTC", sent_at), 20s),
    (date_in("utc", sent_at), 20s),
    (date_in("+0100", sent_at), 30s),
    ("junk", 30s),
    ("UTC", 30s),
    ("", 30s),
  )

  reply = answer(429, "date: {date}\r\nretry-after: {time.format_http(sent_at + 20s)}")
  expect waits_after_twice(reply).all(wait => lasts(wait, expected))
}

test "a Date that can't be read makes a wait until a date at least 30 s, and changes no other" {
  now = Clock.now()
  (headers, expected) = each(
    ("date: junk\r\nretry-after: {time.format_http(now + 40s)}", 40s),
    ("date: junk\r\nretry-after: {time.format_http(now + 5s)}", 30s),
    ("date: junk\r\nretry-after: {time.format_http(now + 48h)}", 24h),
    ("date: junk\r\nretry-after: 5", 5s),
    ("date: junk\r\nretry-after: {date_in("UTC", now + 40s)}", 30s),
    ("date: junk", 1s),
    ("retry-after: {time.format_http(now + 5s)}", 5s),
  )

  expect lasts(second_request_ms(answer(429, headers)), expected)
}

test "a wait of more than a day is cut to a day" {
  asked = each("86400", "86401", "99999999999999999999999999", "Fri, 31 Dec 9999 23:59:59 GMT")
  reply = answer(each(429, 500), "retry-after: {asked}")
  expect waits_after_twice(reply).all(wait => lasts(wait, 24h))
}

test "a wait that's over doesn't shorten the interval" {
  asked = each("0", "Sun, 06 Nov 1994 08:49:37 GMT")
  reply = answer(503, "retry-after: {asked}")
  expect lasts(wait_after(reply), 200ms)
}

test "a Retry-After that's neither seconds nor a date counts as 30 s, whatever the status" {
  asked = each("20s", "-5", "soon", "", "45, 2", "2027-03-01T09:00:05Z")
  reply = answer(each(200, 302, 404, 429, 500, 503, 507), "retry-after: {asked}")
  expect lasts(wait_after(reply), 30s)
}

test "a Retry-After that isn't even text counts as 30 s" {
  reply = answer(each(429, 503), concat(["RETRY-AFTER: 20", [0xa0], "s"]), rest: "\r\n")
  expect waits_after_twice(reply).all(wait => lasts(wait, 30s))
}

test "a fraction of a second is rounded up" {
  expect waits_after_twice(answer(503, "retry-after: 2.5")).all(wait => lasts(wait, 3s))
}

test "any other answer whose headers can't be read asks for no wait" {
  reply = each(
    answer(200, "retry-after: 3\r\nx-padding: {"a".repeat(300_000)}"),
    answer(500, "retry-after: 3\r\nx-padding: {"a".repeat(300_000)}"),
    answer(302, "retry-after: 3", "content-length: 9\r\n\r\nab"),
    answer(200, "retry-after: 3", "content-le"),
  )
  expect lasts(wait_after(reply), 200ms)
}

// The client doesn't pass on the status of these, so README.md names them as an exception.
test "a 429 or 503 whose headers are cut off or ambiguous is a broken connection" {
  rest = each("content-le", "content-length: 0\r\ncontent-length: 1\r\n\r\n")
  reply = answer(each(429, 503), "retry-after: 3", rest)
  expect middle_after([reply, reply, reply]) == both_lost(:no_answer)
  expect lasts(wait_after(reply), 200ms)
}

test "a Transfer-Encoding other than chunked is a broken connection, even in a 429" {
  headers = "retry-after: 3\r\ntransfer-encoding: {each("identity", "gzip, chunked")}"
  reply = answer(each(200, 429), headers, "\r\n0\r\n\r\n")
  expect middle_after([reply, reply, reply]) == both_lost(:no_answer)
  expect lasts(wait_after(reply), 200ms)
}

test "an answer may have 1,024 headers, and no more" {
  // The Retry-After and the length are two of them.
  (count, expected) = each((1024, 45s), (1025, 30s))
  reply = answer(429, "{"x-padding: a\r\n".repeat(count - 2)}retry-after: 45")
  expect lasts(wait_after(reply), expected)
}

test "a 507 from a server whose clock is slow isn't tried again, but its wait is kept" {
  sent_at = Clock.now() - 1h
  dates = "date: {time.format_http(sent_at)}\r\nretry-after: {time.format_http(sent_at + 20s)}"
  expect lasts(wait_after(answer(507, dates), attempts: 3), 20s)
}

test "a 503 with no Retry-After asks for no wait" { expect lasts(wait_after(answer(503)), 200ms) }

test "a 429 that doesn't say how long to wait holds back the next chunk for a second" {
  expect lasts(wait_after(answer(429)), 1s)
}

test "a 429 or 503 whose headers are too large to read isn't retried, and costs 30 s" {
  reply = answer(each(429, 503), "x-padding: {"a".repeat(300_000)}")
  expect lasts(wait_after(reply, attempts: 3), 30s)
}

test "a request that's slow to connect isn't followed too closely by the next" {
  reply = each(first_chunk(), answer(404), [Step { action: :reset }])
  script = [reply, middle_chunk(), last_chunk()]
  expect lasts(waits(script, attempts: 1, dials: [:delay(1000), :delay(0)])[0], 200ms)
}

test "the time that the server takes to answer counts toward the interval" {
  slow = send_and_close(answer_bytes(404), after_ms: 150)
  expect waits([slow, slow, slow]).all(wait => lasts(wait, 200ms))
}

type Delay = Int where 0 <= it <= 1500
type Ending = whole | cut_off | dropped

// A Retry-After. A garbled one has any byte between its number and a unit.
type Asked = seconds(u8) | garbled(u8, u8)

fn Asked.header(self) -> List<u8> {
  match self {
    :seconds(seconds) => concat(["retry-after: {seconds}"])
    :garbled(seconds, byte) => {
      stray: u8 = if byte is '\r' | '\n' { ' ' } else { byte }  // These would end the header.
      concat(["Retry-After: {seconds}", [stray], "s"])
    }
  }
}

fn Asked.ms(self) -> Int {
  if self is :seconds(seconds) { 1000 * Int(seconds) } else { 30_000 }
}

// One request's fate. `status` picks one of `all_statuses`.
data Exchange {
  connect_ms: Delay,
  answer_ms: Delay,
  status: u8,
  retry_afters: List<Asked>,
  ending: Ending,
}

const all_statuses = [200, 403, 404, 408, 410, 429, 500, 501, 502, 503, 504]

fn Exchange.reply(self) -> List<Step> {
  if @ending is :dropped { return [Step { after_ms: @answer_ms, action: :reset }] }
  code = all_statuses[@status % all_statuses.size]
  headers = @retry_afters.map(asked => asked.header()).join("\r\n")
  length = if @ending is :whole { 2 } else { 9 }
  send_and_close(answer_bytes(code, headers, "content-length: {length}\r\n\r\nab"), @answer_ms)
}

test "whatever the server does, it's never asked too soon" (exchanges: [Exchange; 6]) {
  puller = instrument.at("http://instrument:80", interval: 200ms, attempts: 2)
  dials = exchanges.map(exchange => fake_net.ConnectOutcome.delay(exchange.connect_ms))
  var requests = 0, earliest_ms = 0
  run = with_peers(
    1h,
    [test_peers.Server { port: 80, dials }],
    [],
    (event, received) => {
      _ = test_peers.read_http_message(edit received) else return []
      expect event.at_ms >= earliest_ms

      exchange = exchanges[requests]
      requests += 1
      earliest_ms = event.at_ms + 200
      if exchange.ending is not :dropped
          and exchange.retry_afters.map(asked => asked.ms()).max() is some(asked_ms) {
        earliest_ms = max(earliest_ms, event.at_ms + exchange.answer_ms + asked_ms)
      }

      exchange.reply()
    },
    () => puller.pull("s", offer),
  )
  expect run.result is not none and requests >= 3
}

// A Date as some server might write it. A garbled one has any byte put in at any place.
type DateForm = zoned(Zone) | garbled(u8, u8) | cut_short(u8) | rfc_3339

table Zone   | text: Str {
  gmt        | "GMT"
  minus_zero | "-0000"
  plus_zero  | "+0000"
  utc        | "UTC"
}

fn DateForm.written(self, moment: Moment) -> List<u8> {
  date = time.format_http(moment).into_bytes()
  match self {
    :zoned(zone) => date_in(zone.text, moment).into_bytes()
    :garbled(place, byte) => {
      at = place % (date.size + 1)
      stray: u8 = if byte is '\r' | '\n' { ' ' } else { byte }  // These would end the header.
      concat([date[..at], [stray], date[at..]])
    }
    :cut_short(place) => copy date[..place % date.size]
    :rfc_3339 => time.format(moment).into_bytes()
  }
}

type SkewSeconds = Int where -100_000 <= it <= 100_000
type AskedSeconds = Int where 1 <= it <= 90

test "however wrong the server's clock, and however it writes its Date, a wait is never skipped" (
  skew: SkewSeconds,
  asked: AskedSeconds,
  form: DateForm,
) {
  sent_at = Clock.now() + Duration.from_seconds(skew)
  until = time.format_http(sent_at + Duration.from_seconds(asked))
  headers = concat(["Date: ", form.written(sent_at), "\r\nRetry-After: {until}"])
  next_ms = second_request_ms(answer(429, headers, rest: "\r\n"))
  expect next_ms >= 1000 * min(asked, 30)
  if form is :zoned(_) { expect lasts(next_ms, Duration.from_seconds(asked)) }
}

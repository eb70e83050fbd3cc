import client
import fake_net
import test_peers { Step, with_peers }
import time
import ./scripted_server {
  Framing, answer, answer_bytes, both_lost, converse, first_chunk, framed, last_chunk, lasts,
  left_open, middle_after, middle_chunk, offer, ok, send_and_close, throttle, waits,
}
import ./units { Millivolts }

with fake_net, Http = client.new_pool(quiet: true), Turns = pace.turns(200ms)

test "a sample's scans are listed, whatever its name" {
  listing = `{"scans": [{"id": "a", "chunk_points": 2, "sweep": {"start_mv": -500, "step_mv": 10, "points": 5}}]}`
  (offers, requests) = converse([ok(listing)], server => server.list_scans("../a&b") catch _ { [] })
  expect offers == [offer] and requests[0].target == "/scans?sample=..%2Fa%26b"
}

test "a listing with an impossible sweep is malformed" {
  sweep = each(
    `"start_mv": 0, "step_mv": 0, "points": 5`,
    `"start_mv": 0, "step_mv": -5, "points": 5`,
    `"start_mv": 0, "step_mv": 5, "points": 0`,
    `"start_mv": 0, "step_mv": 5, "points": 2002`,
    `"start_mv": 0, "step_mv": 20000, "points": 9223372036854775807`,
  )
  listing = `{"scans": [{"id": "a", "chunk_points": 2, "sweep": {SWEEP}}]}`.replace("SWEEP", sweep)
  _ = converse([ok(listing)], server => { expect server.list_scans("s") fails Loss.malformed })
}

test "chunk_points may be 20,000,001, and no more" {
  listing = `{"scans": [{"id": "a", "chunk_points": SIZE, "sweep": {"start_mv": -500, "step_mv": 10, "points": 5}}]}`
  _ = converse(
    [ok(listing.replace("SIZE", "20000001")), ok(listing.replace("SIZE", "20000002"))],
    server => {
      expect server.list_scans("s").size == 1
      expect server.list_scans("s") fails Loss.malformed
    },
  )
}

test "a listing is malformed if an id could run as a formula or control the terminal" {
  id = json.quote(each("", "=1+1", "-A1", "a;=1", "a\u{1b}[2J"))
  shape = `"chunk_points": 2, "sweep": {"start_mv": -500, "step_mv": 10, "points": 5}`
  listing = "\{\"scans\": [\{\"id\": {id}, {shape}\}]\}"
  _ = converse([ok(listing)], server => { expect server.list_scans("s") fails Loss.malformed })
}

test "the chunks are fetched in order and joined" {
  script = [first_chunk(), middle_chunk(), last_chunk()]
  (scan, requests) = converse(script, server => server.pull("s", offer))
  expect scan.readings == [:fetched(1), :fetched(2), :fetched(3), :fetched(4), :fetched(5)]
  expect requests.map(request => request.target)
    == [0, 1, 2].map(index => "/chunk?sample=s&scan=a&index={index}")
}

type Few = Int where 1 <= it <= 9
type StartUnits = Int where -9_000_000 <= it <= 9_000_000
type StepUnits = Int where 1 <= it <= 100_000
type Fate = sent | refused | shifted

test "any sweep is joined from any size of chunk" (
  start: StartUnits,
  step: StepUnits,
  points: Few,
  chunk_points: Few,
  fates: [Fate; 9],
) {
  var script = List<List<Step>>(), expected = List<Reading>()
  for first in 0..points by chunk_points {
    fate = fates[script.size]

    // Each current is its point's number, so one that's out of place shows.
    currents = List.filled_by(min(chunk_points, points - first), offset => first + offset)
    start_mv = Millivolts.units(start + step * first + if fate is :shifted { 1 } else { 0 })
    body = "\{\"start_mv\": {start_mv}, \"currents_na\": {currents}\}"
    script.push(if fate is :refused { answer(403) } else { ok(body) })
    for current in currents {
      expected.push(match fate {
        :sent => :fetched(Current(current))
        :refused => :lost(:status(403))
        :shifted => :lost(:malformed)
      })
    }
  }

  sweep = Sweep { start: Millivolts.units(start), step: Millivolts.units(step), points }
  (scan, requests) =
    converse(script, server => server.pull("s", Offer { id: "a", sweep, chunk_points }))
  expect scan == Scan { sweep, readings: expected }
  for index, asked in requests {
    expect asked.target == "/chunk?sample=s&scan=a&index={index}"
  }
}

test "a chunk that's missing or refused leaves a gap, and the next is still fetched" {
  expect middle_after([answer(404)]) == both_lost(:missing)
  expect middle_after([answer(410)]) == both_lost(:missing)
  expect middle_after([answer(403)]) == both_lost(:status(403))
  expect middle_after([answer(202, "connection: close", "\r\n")]) == both_lost(:status(202))
}

test "a null is a missing reading, and a current is rounded to 0.001 nA" {
  expect middle_after([ok(`{"start_mv": -480, "currents_na": [null, 0.30000000000000004]}`)])
    == [:lost(:missing), :fetched(0.3)]
}

test "none of a malformed chunk is used" {
  body = each(
    `{"start_mv": -500, "currents_na": [1, 2]}`,
    `{"start_mv": -480, "currents_na": [3]}`,
    `{"start_mv": -480, "currents_na": [3, 4, 5]}`,
    `{"start_mv": -480, "currents_na": [3, 100000001]}`,
    `{"start_mv": -480, "currents_na": [3, 1e300]}`,
    `{"start_mv": -480, "currents_na": [3, "NaN"]}`,
    `{"start_mv": -480, "currents_na": [3, 4`,
    "<html>",
  )
  expect middle_after([ok(body)]) == both_lost(:malformed)
}

test "a whole answer that's malformed isn't asked for again, however its end is marked" {
  body = each(
    `{"start_mv": -480}`,
    `{"start_mv": -480, "currents_na": [3, NaN]}`,
    `{"start_mv": -480, "currents_na": [3, 4]}}`,
    `{"start_mv": -480, "currents_na": [3, 4]} and more`,
    `{"start_mv": -480, "start_mv": -480, "currents_na": [3, 4]}`,
    "<html>",
    "no such scan",
  )
  reply = answer(200, rest: framed(body, each(Framing.all)))
  expect middle_after([reply]) == both_lost(:malformed)
}

test "a chunk that's too large to accept leaves a gap" {
  reply = left_open(answer(200, rest: "content-length: 16777217\r\n\r\n"))
  expect middle_after([reply]) == both_lost(:too_large)
}

test "an answer with no length may be 16 MiB, and no more" {
  (size, readings) = each(
    (16 << 20, [Reading.fetched(3), :fetched(4)]),
    ((16 << 20) + 1, [Reading.lost(:too_large), :lost(:too_large)]),
  )
  start = `{"start_mv": -480, "currents_na": [3, 4]}`
  body = start + " ".repeat(size - start.size)
  expect middle_after([answer(200, "connection: close", "\r\n{body}")]) == readings
}

test "an answer with no length that's cut off is asked for again" {
  cut_off = answer(200, "connection: close", "\r\n" + `{"start_mv": -480, "curr`)
  expect middle_after([cut_off, middle_chunk()]) == [:fetched(3), :fetched(4)]
}

// It can be cut inside every kind of token, and inside a character.
const varied_chunk =
  "\u{feff} " + `{"start_mv": -480, "currents_na": [-3.5e+1, null], "µA\u00b5": {"ok": true}}`

test "an answer that's cut off at any byte is a broken connection, however its end is marked" {
  whole = answer_bytes(200, rest: framed(varied_chunk, each(Framing.all)))
  cut_off = send_and_close(whole[..each(1..whole.size)])
  expect middle_after([cut_off, send_and_close(whole)]) == [:fetched(-35), :lost(:missing)]
  expect middle_after([cut_off, cut_off, cut_off]) == both_lost(:no_answer)
}

test "requests are an interval apart, and not much more" {
  expect waits([first_chunk(), middle_chunk(), last_chunk()]).all(wait => 200 <= wait <= 250)
}

test "a throttled request is sent again when the server's wait is over" {
  expect 90_000 <= waits([first_chunk(), throttle(90), middle_chunk(), last_chunk()])[1] <= 91_000
  expect waits([first_chunk(), throttle(0), middle_chunk(), last_chunk()])[1] >= 200
}

test "the wait after a chunk's last attempt holds back the next chunk" {
  expect waits([first_chunk(), throttle(1), throttle(1), throttle(60), last_chunk()])[3] >= 60_000
}

// The ways that an attempt can fail when a later one may work, and the loss if none does.
fn setbacks() -> List<(List<Step>, Loss)> {
  cut_off = answer(200, rest: "content-length: 50\r\n\r\n\{")
  silence = List<Step>()
  [
    (throttle(2), :throttled),
    (answer(408), :status(408)),
    (answer(429), :throttled),
    (answer(500), :status(500)),
    (answer(502), :status(502)),
    (answer(503), :status(503)),
    (answer(504), :status(504)),
    ([Step { action: :reset }], :no_answer),
    (cut_off, :no_answer),
    (silence, :no_answer),
  ]
}

test "a chunk that comes at the last attempt leaves no gap" {
  (reply, _) = setbacks()[each(0..setbacks().size)]
  expect middle_after([reply, reply, middle_chunk()]) == [:fetched(3), :fetched(4)]
}

test "a chunk that fails at every attempt leaves a gap that says why" {
  (reply, loss) = setbacks()[each(0..setbacks().size)]
  expect middle_after([reply, reply, reply]) == both_lost(loss)
}

test "a chunk that's cut off isn't asked for again if the server said not to" {
  cut_off = answer(200, "x-should-retry: false", "content-length: 9\r\n\r\nab")
  expect middle_after([cut_off]) == both_lost(:no_answer)
}

test "x-should-retry: false is obeyed whatever the status, and however the body ends" {
  (code, loss) = each(
    (200, Loss.no_answer),
    (408, :status(408)),
    (429, :throttled),
    (500, :status(500)),
    (503, :status(503)),
  )
  rest = each("content-length: 9\r\n\r\n\{", "transfer-encoding: chunked\r\n\r\nzz", "\r\n\{")
  ending: List<Step> = each([Step { action: :close }], [Step { after_ms: 5, action: :reset }], [])
  reply = left_open(answer(code, "x-should-retry: false", rest)) + ending
  expect middle_after([reply]) == both_lost(loss)
}

test "with one attempt, the server's wait still holds back the next chunk" {
  expect waits([first_chunk(), throttle(60), last_chunk()], attempts: 1)[1] >= 60_000
}

test "a request that's dropped isn't sent again out of turn" {
  kept_open = left_open(first_chunk())
  dropped = [Step { action: :close }]
  expect waits([kept_open, dropped, middle_chunk(), last_chunk()]).all(wait => wait >= 200)
  expect waits([kept_open, dropped, last_chunk()], attempts: 1).all(wait => wait >= 200)
}

test "a long wait doesn't cost a chunk its remaining attempts" {
  expect middle_after([throttle(3000), middle_chunk()]) == [:fetched(3), :fetched(4)]
  expect middle_after([throttle(200_000), throttle(200_000), middle_chunk()])
    == [:fetched(3), :fetched(4)]
}

const retried_statuses = [408, 429, 500, 502, 503, 504]

// Returns the waits after both attempts at a chunk that gets this reply twice.
fn waits_after_twice(reply: List<Step>) -> List<Int> {
  copy waits([first_chunk(), reply, reply, last_chunk()], attempts: 2)[1..]
}

test "a wait holds back both the retry and the next chunk, whatever the status" {
  reply = answer(each(retried_statuses), "retry-after: 3")
  expect waits_after_twice(reply).all(wait => lasts(wait, 3s))
}

test "a wait holds back the next chunk after an answer that isn't retried" {
  reply = answer(each(200, 204, 302, 403, 404, 501), "retry-after: 3")
  expect lasts(waits([first_chunk(), reply, last_chunk()])[1], 3s)
}

test "if a proxy and the server each ask for a wait, the longer one is kept" {
  reply = answer(429, "retry-after: 1\r\nretry-after: 30")
  expect waits_after_twice(reply).all(wait => lasts(wait, 30s))
}

test "a wait is kept when the answer's body is cut off or too large" {
  cut_off = answer(each(200, 429, 500), "retry-after: 3", "content-length: 9\r\n\r\nab")
  expect waits_after_twice(cut_off).all(wait => lasts(wait, 3s))

  too_large = answer(each(200, 403), "retry-after: 3", "content-length: 99999999\r\n\r\nab")
  expect lasts(waits([first_chunk(), too_large, last_chunk()])[1], 3s)
}

test "an error that's too large is still retried, after its wait" {
  too_large = answer(each(429, 500), "retry-after: 3", "content-length: 99999999\r\n\r\nab")
  expect waits_after_twice(too_large).all(wait => lasts(wait, 3s))
}

test "a wait is kept when the answer's body stalls" {
  stalled = answer(each(200, 429, 500), "retry-after: 60", "content-length: 9\r\n\r\nab")
  expect waits_after_twice(left_open(stalled)).all(wait => 60_000 <= wait <= 70_050)
}

test "an answer that trickles in is given up on after 10 s" {
  head = left_open(answer(200, rest: "content-length: 9\r\n\r\n"))
  trickle = head + [test_peers.send(4000, " "), test_peers.send(4000, " ")]
  expect lasts(waits([first_chunk(), trickle, last_chunk()], attempts: 1)[1], 10s)
}

test "a wait that came with a list of scans holds back the next sample" {
  replies = [answer(500, "retry-after: 3"), answer(404)]
  (_, requests) = converse(replies, attempts: 1, server => {
    expect server.list_scans("a") fails Loss.status(500)
    expect server.list_scans("b") fails Loss.missing
  })

  expect lasts(requests[1].at_ms - requests[0].at_ms, 3s)
}

test "a wait may last until a date" {
  start = Clock.now()
  until = Moment.from_seconds(start.seconds() + 60)
  reply = answer(each(retried_statuses), "retry-after: {time.format_http(until)}")
  script = [reply, middle_chunk(), last_chunk()]
  (_, requests) = converse(script, attempts: 1, server => server.pull("s", offer))
  expect lasts(requests[1].at_ms, until - start)
}

test "a date is read by the server's clock, even if that's wrong" {
  server_time = Clock.now() + each(-1h, 0s, 1h)
  dates =
    "date: {time.format_http(server_time)}\r\nretry-after: {time.format_http(server_time + 1m)}"
  expect waits_after_twice(answer(each(429, 500), dates)).all(wait => lasts(wait, 1m))
}

fn date_in(zone: Str, moment: Moment) -> Text { time.format_http(moment).replace("GMT", zone) }

test "a slow server's Date is read if its zone means GMT, and otherwise its wait is 30 s" {
  sent_at = Clock.now() - 1h
  (date, expected) = each(
    (date_in("GMT", sent_at), 20s),
    (date_in("-0000", sent_at), 20s),
    (date_in("+0000", sent_at), 20s),
    (date_in("UTC", sent_at), 20s),
    (date_in("utc", sent_at), 20s),
    (date_in("+0100", sent_at), 30s),
    ("junk", 30s),
    ("UTC", 30s),
    ("", 30s),
  )

  reply = answer(429, "date: {date}\r\nretry-after: {time.format_http(sent_at + 20s)}")
  expect waits_after_twice(reply).all(wait => lasts(wait, expected))
}

test "a Date that can't be read makes a wait until a date at least 30 s, and changes no other" {
  now = Clock.now()
  (headers, expected) = each(
    ("date: junk\r\nretry-after: {time.format_http(now + 40s)}", 40s),
    ("date: junk\r\nretry-after: {time.format_http(now + 5s)}", 30s),
    ("date: junk\r\nretry-after: {time.format_http(now + 48h)}", 24h),
    ("date: junk\r\nretry-after: 5", 5s),
    ("date: junk\r\nretry-after: {date_in("UTC", now + 40s)}", 30s),
    ("date: junk", 1s),
    ("retry-after: {time.format_http(now + 5s)}", 5s),
  )

  script = [answer(429, headers), middle_chunk(), last_chunk()]
  (_, requests) = converse(script, attempts: 1, server => server.pull("s", offer))
  expect lasts(requests[1].at_ms, expected)
}

test "a wait of more than a day is cut to a day" {
  asked = each("86400", "86401", "99999999999999999999999999", "Fri, 31 Dec 9999 23:59:59 GMT")
  reply = answer(each(429, 500), "retry-after: {asked}")
  expect waits_after_twice(reply).all(wait => lasts(wait, 24h))
}

test "a wait that's over doesn't shorten the interval" {
  asked = each("0", "Sun, 06 Nov 1994 08:49:37 GMT")
  reply = answer(503, "retry-after: {asked}")
  expect lasts(waits([first_chunk(), reply, last_chunk()], attempts: 1)[1], 200ms)
}

test "a Retry-After that's neither seconds nor a date counts as 30 s, whatever the status" {
  asked = each("20s", "-5", "soon", "", "45, 2", "2027-03-01T09:00:05Z")
  reply = answer(each(200, 302, 404, 429, 500, 503, 507), "retry-after: {asked}")
  expect lasts(waits([first_chunk(), reply, last_chunk()], attempts: 1)[1], 30s)
}

test "a Retry-After that isn't even text counts as 30 s" {
  reply = answer(each(429, 503), concat(["RETRY-AFTER: 20", [0xa0], "s"]), rest: "\r\n")
  expect waits_after_twice(reply).all(wait => lasts(wait, 30s))
}

test "a wait that can't be read doesn't change which answers are tried again" {
  expect middle_after([answer(507, "retry-after: 20s")]) == both_lost(:status(507))
  expect middle_after([answer(403, "retry-after: 20s")]) == both_lost(:status(403))
  expect middle_after([answer(503, "retry-after: 20s"), middle_chunk()])
    == [:fetched(3), :fetched(4)]
}

test "a fraction of a second is rounded up" {
  expect waits_after_twice(answer(503, "retry-after: 2.5")).all(wait => lasts(wait, 3s))
}

test "any other answer whose headers can't be read asks for no wait" {
  reply = each(
    answer(200, "retry-after: 3\r\nx-padding: {"a".repeat(300_000)}"),
    answer(500, "retry-after: 3\r\nx-padding: {"a".repeat(300_000)}"),
    answer(302, "retry-after: 3", "content-length: 9\r\n\r\nab"),
    answer(200, "retry-after: 3", "content-le"),
  )
  expect lasts(waits([first_chunk(), reply, last_chunk()], attempts: 1)[1], 200ms)
}

// The client doesn't pass on the status of these, so README.md names them as an exception.
test "a 429 or 503 whose headers are cut off or ambiguous is a broken connection" {
  rest = each("content-le", "content-length: 0\r\ncontent-length: 1\r\n\r\n")
  reply = answer(each(429, 503), "retry-after: 3", rest)
  expect middle_after([reply, reply, reply]) == both_lost(:no_answer)
  expect lasts(waits([first_chunk(), reply, last_chunk()], attempts: 1)[1], 200ms)
}

test "a Transfer-Encoding other than chunked is a broken connection, even in a 429" {
  headers = "retry-after: 3\r\ntransfer-encoding: {each("identity", "gzip, chunked")}"
  reply = answer(each(200, 429), headers, "\r\n0\r\n\r\n")
  expect middle_after([reply, reply, reply]) == both_lost(:no_answer)
  expect lasts(waits([first_chunk(), reply, last_chunk()], attempts: 1)[1], 200ms)
}

test "an answer may have 1,024 headers, and no more" {
  // The Retry-After and the length are two of them.
  (count, expected) = each((1024, 45s), (1025, 30s))
  reply = answer(429, "{"x-padding: a\r\n".repeat(count - 2)}retry-after: 45")
  expect lasts(waits([first_chunk(), reply, last_chunk()], attempts: 1)[1], expected)
}

test "a 507 from a server whose clock is slow isn't tried again, but its wait is kept" {
  sent_at = Clock.now() - 1h
  dates = "date: {time.format_http(sent_at)}\r\nretry-after: {time.format_http(sent_at + 20s)}"
  expect lasts(waits([first_chunk(), answer(507, dates), last_chunk()])[1], 20s)
}

test "a 503 with no Retry-After asks for no wait" {
  expect lasts(waits([first_chunk(), answer(503), last_chunk()], attempts: 1)[1], 200ms)
}

test "a 429 that doesn't say how long to wait holds back the next chunk for a second" {
  expect lasts(waits([first_chunk(), answer(429), last_chunk()], attempts: 1)[1], 1s)
}

test "a 429 or 503 whose headers are too large to read isn't retried, and costs 30 s" {
  reply = answer(each(429, 503), "x-padding: {"a".repeat(300_000)}")
  expect lasts(waits([first_chunk(), reply, last_chunk()])[1], 30s)
}

test "the waits between attempts double from 1 s to 30 s, less up to half" {
  script = List.filled(8, answer(500)) + [middle_chunk(), last_chunk()]
  between = waits(script, attempts: 8)
  for index, seconds in [1, 2, 4, 8, 16, 30, 30] {
    expect 500 * seconds <= between[index] <= 1000 * seconds + 50
  }
}

test "a request that's slow to connect isn't followed too closely by the next" {
  reply = each(first_chunk(), answer(404), [Step { action: :reset }])
  script = [reply, middle_chunk(), last_chunk()]
  expect lasts(waits(script, attempts: 1, dials: [:delay(1000), :delay(0)])[0], 200ms)
}

test "the time that the server takes to answer counts toward the interval" {
  slow = send_and_close(answer_bytes(404), after_ms: 150)
  expect waits([slow, slow, slow]).all(wait => lasts(wait, 200ms))
}

type Delay = Int where 0 <= it <= 1500
type Ending = whole | cut_off | dropped

// A Retry-After. A garbled one has any byte between its number and a unit.
type Asked = seconds(u8) | garbled(u8, u8)

fn Asked.header(self) -> List<u8> {
  match self {
    :seconds(seconds) => concat(["retry-after: {seconds}"])
    :garbled(seconds, byte) => {
      stray: u8 = if byte is '\r' | '\n' { ' ' } else { byte }  // These would end the header.
      concat(["Retry-After: {seconds}", [stray], "s"])
    }
  }
}

fn Asked.ms(self) -> Int {
  if self is :seconds(seconds) { 1000 * Int(seconds) } else { 30_000 }
}

// One request's fate. `status` picks one of `all_statuses`.
data Exchange {
  connect_ms: Delay,
  answer_ms: Delay,
  status: u8,
  retry_afters: List<Asked>,
  ending: Ending,
}

const all_statuses = [200, 403, 404, 408, 410, 429, 500, 501, 502, 503, 504]

fn Exchange.reply(self) -> List<Step> {
  if @ending is :dropped { return [Step { after_ms: @answer_ms, action: :reset }] }
  code = all_statuses[@status % all_statuses.size]
  headers = @retry_afters.map(asked => asked.header()).join("\r\n")
  length = if @ending is :whole { 2 } else { 9 }
  send_and_close(answer_bytes(code, headers, "content-length: {length}\r\n\r\nab"), @answer_ms)
}

test "whatever the server does, it's never asked too soon" (exchanges: [Exchange; 6]) {
  instrument = at("http://instrument:80", interval: 200ms, attempts: 2)
  dials = exchanges.map(exchange => fake_net.ConnectOutcome.delay(exchange.connect_ms))
  var requests = 0, earliest_ms = 0
  run = with_peers(
    1h,
    [test_peers.Server { port: 80, dials }],
    [],
    (event, received) => {
      _ = test_peers.read_http_message(edit received) else return []
      expect event.at_ms >= earliest_ms

      exchange = exchanges[requests]
      requests += 1
      earliest_ms = event.at_ms + 200
      if exchange.ending is not :dropped
          and exchange.retry_afters.map(asked => asked.ms()).max() is some(asked_ms) {
        earliest_ms = max(earliest_ms, event.at_ms + exchange.answer_ms + asked_ms)
      }

      exchange.reply()
    },
    () => instrument.pull("s", offer),
  )
  expect run.result is not none and requests >= 3
}

// A Date as some server might write it. A garbled one has any byte put in at any place.
type DateForm = zoned(Zone) | garbled(u8, u8) | cut_short(u8) | rfc_3339

table Zone   | text: Str {
  gmt        | "GMT"
  minus_zero | "-0000"
  plus_zero  | "+0000"
  utc        | "UTC"
}

fn DateForm.written(self, moment: Moment) -> List<u8> {
  date = time.format_http(moment).into_bytes()
  match self {
    :zoned(zone) => date_in(zone.text, moment).into_bytes()
    :garbled(place, byte) => {
      at = place % (date.size + 1)
      stray: u8 = if byte is '\r' | '\n' { ' ' } else { byte }  // These would end the header.
      concat([date[..at], [stray], date[at..]])
    }
    :cut_short(place) => copy date[..place % date.size]
    :rfc_3339 => time.format(moment).into_bytes()
  }
}

type SkewSeconds = Int where -100_000 <= it <= 100_000
type AskedSeconds = Int where 1 <= it <= 90

test "however wrong the server's clock, and however it writes its Date, a wait is never skipped" (
  skew: SkewSeconds,
  asked: AskedSeconds,
  form: DateForm,
) {
  sent_at = Clock.now() + Duration.from_seconds(skew)
  until = time.format_http(sent_at + Duration.from_seconds(asked))
  headers = concat(["Date: ", form.written(sent_at), "\r\nRetry-After: {until}"])
  script = [answer(429, headers, rest: "\r\n"), middle_chunk(), last_chunk()]
  (_, requests) = converse(script, attempts: 1, server => server.pull("s", offer))
  expect requests[1].at_ms >= 1000 * min(asked, 30)
  if form is :zoned(_) {
    expect lasts(requests[1].at_ms, Duration.from_seconds(asked))
  }
}

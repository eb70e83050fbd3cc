// What's made of the server's answers, and which requests are tried again. The waits between
// requests are in pace.tests.
import client
import fake_net
import test_peers { Step }
import ./scripted_server {
  Framing, answer, answer_bytes, both_lost, converse, first_chunk, framed, last_chunk, lasts,
  left_open, middle_after, middle_chunk, offer, ok, send_and_close, throttle, waits,
}
import ./units { Millivolts }

with fake_net, Http = client.new_pool(quiet: true), Turns = pace.turns(200ms)

test "a sample's scans are listed, whatever its name" {
  listing = `{"scans": [{"id": "a", "chunk_points": 2, "sweep": {"start_mv": -500, "step_mv": 10, "points": 5}}]}`
  (offers, requests) = converse([ok(listing)], server => server.list_scans("../a&b") catch _ { [] })
  expect offers == [offer] and requests[0].target == "/scans?sample=..%2Fa%26b"
}

test "a listing with an impossible sweep is malformed" {
  sweep = each(
    `"start_mv": 0, "step_mv": 0, "points": 5`,
    `"start_mv": 0, "step_mv": -5, "points": 5`,
    `"start_mv": 0, "step_mv": 5, "points": 0`,
    `"start_mv": 0, "step_mv": 5, "points": 2002`,
    `"start_mv": 0, "step_mv": 20000, "points": 9223372036854775807`,
  )
  listing = `{"scans": [{"id": "a", "chunk_points": 2, "sweep": {SWEEP}}]}`.replace("SWEEP", sweep)
  _ = converse([ok(listing)], server => { expect server.list_scans("s") fails Loss.malformed })
}

test "chunk_points may be 20,000,001, and no more" {
  listing = `{"scans": [{"id": "a", "chunk_points": SIZE, "sweep": {"start_mv": -500, "step_mv": 10, "points": 5}}]}`
  _ = converse(
    [ok(listing.replace("SIZE", "20000001")), ok(listing.replace("SIZE", "20000002"))],
    server => {
      expect server.list_scans("s").size == 1
      expect server.list_scans("s") fails Loss.malformed
    },
  )
}

test "a listing is malformed if an id could run as a formula or control the terminal" {
  id = json.quote(each("", "=1+1", "-A1", "a;=1", "a\u{1b}[2J"))
  shape = `"chunk_points": 2, "sweep": {"start_mv": -500, "step_mv": 10, "points": 5}`
  listing = "\{\"scans\": [\{\"id\": {id}, {shape}\}]\}"
  _ = converse([ok(listing)], server => { expect server.list_scans("s") fails Loss.malformed })
}

test "the chunks are fetched in order and joined" {
  script = [first_chunk(), middle_chunk(), last_chunk()]
  (scan, requests) = converse(script, server => server.pull("s", offer))
  expect scan.readings == [:fetched(1), :fetched(2), :fetched(3), :fetched(4), :fetched(5)]
  expect requests.map(request => request.target)
    == [0, 1, 2].map(index => "/chunk?sample=s&scan=a&index={index}")
}

type Few = Int where 1 <= it <= 9
type StartUnits = Int where -9_000_000 <= it <= 9_000_000
type StepUnits = Int where 1 <= it <= 100_000
type Fate = sent | refused | shifted

test "any sweep is joined from any size of chunk" (
  start: StartUnits,
  step: StepUnits,
  points: Few,
  chunk_points: Few,
  fates: [Fate; 9],
) {
  var script = List<List<Step>>(), expected = List<Reading>()
  for first in 0..points by chunk_points {
    fate = fates[script.size]

    // Each current is its point's number, so one that's out of place shows.
    currents = List.filled_by(min(chunk_points, points - first), offset => first + offset)
    start_mv = Millivolts.units(start + step * first + if fate is :shifted { 1 } else { 0 })
    body = "\{\"start_mv\": {start_mv}, \"currents_na\": {currents}\}"
    script.push(if fate is :refused { answer(403) } else { ok(body) })
    for current in currents {
      expected.push(match fate {
        :sent => :fetched(Current(current))
        :refused => :lost(:status(403))
        :shifted => :lost(:malformed)
      })
    }
  }

  sweep = Sweep { start: Millivolts.units(start), step: Millivolts.units(step), points }
  (scan, requests) =
    converse(script, server => server.pull("s", Offer { id: "a", sweep, chunk_points }))
  expect scan == Scan { sweep, readings: expected }
  for index, asked in requests {
    expect asked.target == "/chunk?sample=s&scan=a&index={index}"
  }
}

test "a chunk that's missing or refused leaves a gap, and the next is still fetched" {
  expect middle_after([answer(404)]) == both_lost(:missing)
  expect middle_after([answer(410)]) == both_lost(:missing)
  expect middle_after([answer(403)]) == both_lost(:status(403))
  expect middle_after([answer(202, "connection: close", "\r\n")]) == both_lost(:status(202))
}

test "a null is a missing reading, and a current is rounded to 0.001 nA" {
  expect middle_after([ok(`{"start_mv": -480, "currents_na": [null, 0.30000000000000004]}`)])
    == [:lost(:missing), :fetched(0.3)]
}

test "none of a malformed chunk is used" {
  body = each(
    `{"start_mv": -500, "currents_na": [1, 2]}`,
    `{"start_mv": -480, "currents_na": [3]}`,
    `{"start_mv": -480, "currents_na": [3, 4, 5]}`,
    `{"start_mv": -480, "currents_na": [3, 100000001]}`,
    `{"start_mv": -480, "currents_na": [3, 1e300]}`,
    `{"start_mv": -480, "currents_na": [3, "NaN"]}`,
    `{"start_mv": -480, "currents_na": [3, 4`,
    "<html>",
  )
  expect middle_after([ok(body)]) == both_lost(:malformed)
}

test "a whole answer that's malformed isn't asked for again, however its end is marked" {
  body = each(
    `{"start_mv": -480}`,
    `{"start_mv": -480, "currents_na": [3, NaN]}`,
    `{"start_mv": -480, "currents_na": [3, 4]}}`,
    `{"start_mv": -480, "currents_na": [3, 4]} and more`,
    `{"start_mv": -480, "start_mv": -480, "currents_na": [3, 4]}`,
    "<html>",
    "no such scan",
  )
  reply = answer(200, rest: framed(body, each(Framing.all)))
  expect middle_after([reply]) == both_lost(:malformed)
}

test "a chunk that's too large to accept leaves a gap" {
  reply = left_open(answer(200, rest: "content-length: 16777217\r\n\r\n"))
  expect middle_after([reply]) == both_lost(:too_large)
}

test "an answer with no length may be 16 MiB, and no more" {
  (size, readings) = each(
    (16 << 20, [Reading.fetched(3), :fetched(4)]),
    ((16 << 20) + 1, [Reading.lost(:too_large), :lost(:too_large)]),
  )
  start = `{"start_mv": -480, "currents_na": [3, 4]}`
  body = start + " ".repeat(size - start.size)
  expect middle_after([answer(200, "connection: close", "\r\n{body}")]) == readings
}

test "an answer with no length that's cut off is asked for again" {
  cut_off = answer(200, "connection: close", "\r\n" + `{"start_mv": -480, "curr`)
  expect middle_after([cut_off, middle_chunk()]) == [:fetched(3), :fetched(4)]
}

// It can be cut inside every kind of token, and inside a character.
const varied_chunk =
  "\u{feff} " + `{"start_mv": -480, "currents_na": [-3.5e+1, null], "µA\u00b5": {"ok": true}}`

test "an answer that's cut off at any byte is a broken connection, however its end is marked" {
  whole = answer_bytes(200, rest: framed(varied_chunk, each(Framing.all)))
  cut_off = send_and_close(whole[..each(1..whole.size)])
  expect middle_after([cut_off, send_and_close(whole)]) == [:fetched(-35), :lost(:missing)]
  expect middle_after([cut_off, cut_off, cut_off]) == both_lost(:no_answer)
}

// The ways that an attempt can fail when a later one may work, and the loss if none does.
fn setbacks() -> List<(List<Step>, Loss)> {
  cut_off = answer(200, rest: "content-length: 50\r\n\r\n\{")
  silence = List<Step>()
  [
    (throttle(2), :throttled),
    (answer(408), :status(408)),
    (answer(429), :throttled),
    (answer(500), :status(500)),
    (answer(502), :status(502)),
    (answer(503), :status(503)),
    (answer(504), :status(504)),
    ([Step { action: :reset }], :no_answer),
    (cut_off, :no_answer),
    (silence, :no_answer),
  ]
}

test "a chunk that comes at the last attempt leaves no gap" {
  (reply, _) = setbacks()[each(0..setbacks().size)]
  expect middle_after([reply, reply, middle_chunk()]) == [:fetched(3), :fetched(4)]
}

test "a chunk that fails at every attempt leaves a gap that says why" {
  (reply, loss) = setbacks()[each(0..setbacks().size)]
  expect middle_after([reply, reply, reply]) == both_lost(loss)
}

test "a chunk that's cut off isn't asked for again if the server said not to" {
  cut_off = answer(200, "x-should-retry: false", "content-length: 9\r\n\r\nab")
  expect middle_after([cut_off]) == both_lost(:no_answer)
}

test "x-should-retry: false is obeyed whatever the status, and however the body ends" {
  (code, loss) = each(
    (200, Loss.no_answer),
    (408, :status(408)),
    (429, :throttled),
    (500, :status(500)),
    (503, :status(503)),
  )
  rest = each("content-length: 9\r\n\r\n\{", "transfer-encoding: chunked\r\n\r\nzz", "\r\n\{")
  ending: List<Step> = each([Step { action: :close }], [Step { after_ms: 5, action: :reset }], [])
  reply = left_open(answer(code, "x-should-retry: false", rest)) + ending
  expect middle_after([reply]) == both_lost(loss)
}

test "a long wait doesn't cost a chunk its remaining attempts" {
  expect middle_after([throttle(3000), middle_chunk()]) == [:fetched(3), :fetched(4)]
  expect middle_after([throttle(200_000), throttle(200_000), middle_chunk()])
    == [:fetched(3), :fetched(4)]
}

test "an answer that trickles in is given up on after 10 s" {
  head = left_open(answer(200, rest: "content-length: 9\r\n\r\n"))
  trickle = head + [test_peers.send(4000, " "), test_peers.send(4000, " ")]
  expect lasts(waits([first_chunk(), trickle, last_chunk()], attempts: 1)[1], 10s)
}

test "a wait that can't be read doesn't change which answers are tried again" {
  expect middle_after([answer(507, "retry-after: 20s")]) == both_lost(:status(507))
  expect middle_after([answer(403, "retry-after: 20s")]) == both_lost(:status(403))
  expect middle_after([answer(503, "retry-after: 20s"), middle_chunk()])
    == [:fetched(3), :fetched(4)]
}

test "the waits between attempts double from 1 s to 30 s, less up to half" {
  script = List.filled(8, answer(500)) + [middle_chunk(), last_chunk()]
  between = waits(script, attempts: 8)
  for index, seconds in [1, 2, 4, 8, 16, 30, 30] {
    expect 500 * seconds <= between[index] <= 1000 * seconds + 50
  }
}

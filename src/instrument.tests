// These tests script the server's bytes and timing, on a simulated network and clock.
import client
import fake_net
import test_peers { Step, response_steps, with_peers }

with fake_net, Http = client.new_pool(quiet: true)

data Request { target: Text, at_ms: Int }

// Runs `program` against a server that gives these replies in order, and returns what it was asked.
fn converse<R: Owned>(
  replies: [List<Step>],
  attempts: Attempts = 3,
  program: concurrent fn(Instrument) -> R,
) -> (R, List<Request>) {
  instrument = at("http://instrument:80", interval: 200ms, attempts)
  var requests = List<Request>()
  run = with_peers(
    1h,
    [test_peers.Server { port: 80 }],
    [],
    (event, received) => {
      message = test_peers.read_http_message(edit received) else return []
      target = message.split(' ').get(1) else panic("a request has a target")
      requests.push(Request { target, at_ms: event.at_ms })
      replies[requests.size - 1]
    },
    () => program(instrument),
  )
  expect requests.size == replies.size and run.unfinished_steps.is_empty()
  (take run.result else panic("the program didn't finish"), requests)
}

// Five readings, in three chunks.
const offer = Offer { id: "a", sweep: Sweep { start: -500, step: 10, points: 5 }, chunk_points: 2 }

fn ok(body: Str) -> List<Step> { response_steps(5, 200, body) }
fn status(code: Int) -> List<Step> { response_steps(5, code, "") }

fn first_chunk() -> List<Step> { ok(`{"start_mv": -500, "currents_na": [1, 2]}`) }
fn middle_chunk() -> List<Step> { ok(`{"start_mv": -480, "currents_na": [3, 4]}`) }
fn last_chunk() -> List<Step> { ok(`{"start_mv": -460, "currents_na": [5]}`) }

// Returns the two middle readings of a pull in which the middle chunk gets these replies.
fn middle_after(replies: [List<Step>]) -> List<Reading> {
  script: List<List<Step>> = [first_chunk()] + replies + [last_chunk()]
  (scan, _) = converse(script, server => server.pull("s", offer))
  expect scan.readings[..2] == [:fetched(1), :fetched(2)] and scan.readings[4] == :fetched(5)
  copy scan.readings[2..4]
}

fn both_lost(loss: Loss) -> List<Reading> { [:lost(loss), :lost(loss)] }

test "a sample's scans are listed, whatever its name" {
  listing = `{"scans": [{"id": "a", "chunk_points": 2, "sweep": {"start_mv": -500, "step_mv": 10, "points": 5}}]}`
  (offers, requests) = converse([ok(listing)], server => server.list_scans("../a&b") catch _ { [] })
  expect offers == [offer] and requests[0].target == "/scans?sample=..%2Fa%26b"
}

test "a listing with an impossible sweep is malformed" {
  sweep = each(
    `"start_mv": 0, "step_mv": 0, "points": 5`,
    `"start_mv": 0, "step_mv": -5, "points": 5`,
    `"start_mv": 0, "step_mv": 5, "points": 0`,
    `"start_mv": 0, "step_mv": 5, "points": 2002`,
    `"start_mv": 0, "step_mv": 20000, "points": 9223372036854775807`,
  )
  listing = `{"scans": [{"id": "a", "chunk_points": 2, "sweep": {SWEEP}}]}`.replace("SWEEP", sweep)
  _ = converse([ok(listing)], server => { expect server.list_scans("s") fails Loss.malformed })
}

test "a listing is malformed if an id could run as a formula or control the terminal" {
  id = json.quote(each("", "=1+1", "-A1", "a;=1", "a\u{1b}[2J"))
  shape = `"chunk_points": 2, "sweep": {"start_mv": -500, "step_mv": 10, "points": 5}`
  listing = "\{\"scans\": [\{\"id\": {id}, {shape}\}]\}"
  _ = converse([ok(listing)], server => { expect server.list_scans("s") fails Loss.malformed })
}

test "the chunks are fetched in order and joined" {
  script = [first_chunk(), middle_chunk(), last_chunk()]
  (scan, requests) = converse(script, server => server.pull("s", offer))
  expect scan.readings == [:fetched(1), :fetched(2), :fetched(3), :fetched(4), :fetched(5)]
  expect requests.map(request => request.target)
    == [0, 1, 2].map(index => "/chunk?sample=s&scan=a&index={index}")
}

test "a chunk that's missing or refused leaves a gap, and the next is still fetched" {
  expect middle_after([status(404)]) == both_lost(:missing)
  expect middle_after([status(410)]) == both_lost(:missing)
  expect middle_after([status(403)]) == both_lost(:status(403))
}

test "a null is a missing reading, and a current is rounded to 0.001 nA" {
  expect middle_after([ok(`{"start_mv": -480, "currents_na": [null, 0.30000000000000004]}`)])
    == [:lost(:missing), :fetched(0.3)]
}

test "none of a malformed chunk is used" {
  body = each(
    `{"start_mv": -500, "currents_na": [1, 2]}`,
    `{"start_mv": -480, "currents_na": [3]}`,
    `{"start_mv": -480, "currents_na": [3, 4, 5]}`,
    `{"start_mv": -480, "currents_na": [3, 100000001]}`,
    `{"start_mv": -480, "currents_na": [3, 1e300]}`,
    `{"start_mv": -480, "currents_na": [3, "NaN"]}`,
    `{"start_mv": -480, "currents_na": [3, 4`,
    "<html>",
  )
  expect middle_after([ok(body)]) == both_lost(:malformed)
}

test "a chunk that's too large to accept leaves a gap" {
  head = "HTTP/1.1 200 OK\r\ncontent-length: 16777217\r\n\r\n"
  expect middle_after([[test_peers.send(5, head)]]) == both_lost(:too_large)
}

fn throttle(seconds: Int) -> List<Step> {
  head = "HTTP/1.1 429 Too Many Requests\r\nretry-after: {seconds}\r\ncontent-length: 0\r\n\r\n"
  [test_peers.send(5, head)]
}

// Returns the milliseconds between each request and the next, in a pull that gets these replies.
fn waits(replies: [List<Step>], attempts: Attempts = 3) -> List<Int> {
  (_, requests) = converse(replies, attempts, server => server.pull("s", offer))
  List.filled_by(requests.size - 1, index => requests[index + 1].at_ms - requests[index].at_ms)
}

test "requests are an interval apart, and not much more" {
  expect waits([first_chunk(), middle_chunk(), last_chunk()]).all(wait => 200 <= wait <= 250)
}

test "a throttled request is sent again when the server's wait is over" {
  expect 90_000 <= waits([first_chunk(), throttle(90), middle_chunk(), last_chunk()])[1] <= 91_000
  expect waits([first_chunk(), throttle(0), middle_chunk(), last_chunk()])[1] >= 200
}

test "the wait after a chunk's last attempt holds back the next chunk" {
  expect waits([first_chunk(), throttle(1), throttle(1), throttle(60), last_chunk()])[3] >= 60_000
}

// The ways that an attempt can fail when a later one may work, and the loss if none does.
fn setbacks() -> List<(List<Step>, Loss)> {
  cut_off = "HTTP/1.1 200 OK\r\ncontent-length: 50\r\n\r\n\{"
  silence = List<Step>()
  [
    (throttle(2), :throttled),
    (status(429), :throttled),
    (status(500), :status(500)),
    (status(503), :status(503)),
    ([Step { action: :reset }], :no_answer),
    ([test_peers.send(5, cut_off), Step { action: :close }], :no_answer),
    (silence, :no_answer),
  ]
}

test "a chunk that comes at the last attempt leaves no gap" {
  (reply, _) = setbacks()[each(0..setbacks().size)]
  expect middle_after([reply, reply, middle_chunk()]) == [:fetched(3), :fetched(4)]
}

test "a chunk that fails at every attempt leaves a gap that says why" {
  (reply, loss) = setbacks()[each(0..setbacks().size)]
  expect middle_after([reply, reply, reply]) == both_lost(loss)
}

test "with one attempt, the server's wait still holds back the next chunk" {
  expect waits([first_chunk(), throttle(60), last_chunk()], attempts: 1)[1] >= 60_000
}

test "a request that's dropped isn't sent again out of turn" {
  body = `{"start_mv": -500, "currents_na": [1, 2]}`
  kept_open = [test_peers.send(5, "HTTP/1.1 200 OK\r\ncontent-length: {body.size}\r\n\r\n{body}")]
  dropped = [Step { action: :close }]
  expect waits([kept_open, dropped, middle_chunk(), last_chunk()]).all(wait => wait >= 200)
  expect waits([kept_open, dropped, last_chunk()], attempts: 1).all(wait => wait >= 200)
}

test "a long wait doesn't cost a chunk its remaining attempts" {
  expect middle_after([throttle(3000), middle_chunk()]) == [:fetched(3), :fetched(4)]
}

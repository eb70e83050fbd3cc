// A server whose bytes and timing are scripted, on a simulated network and clock. The tests of
// instrument.stet and pace.stet share it.
import fake_net
import test_peers { Step, with_peers }
import ./instrument { Attempts, Instrument, Offer }
import ./scans { Loss, Reading, Sweep }

// The ways that HTTP can mark where a body ends.
pub type Framing = by_length | in_chunks | by_closing

// Returns the end of an answer that has this body, from the header that says where it ends.
pub fn framed(body: Str, framing: Framing = :by_length) -> Text {
  match framing {
    :by_length => "content-length: {body.size}\r\n\r\n{body}"
    :in_chunks => "transfer-encoding: chunked\r\n\r\n{body.size.hex(2)}\r\n{body}\r\n0\r\n\r\n"
    :by_closing => "\r\n{body}"
  }
}

const no_body = framed("")

// Every answer is built here. `headers` has CR LF between its lines, and `rest` is all that follows
// them, so it can be cut off or wrong.
pub fn answer_bytes(status: Int, headers: [u8] = [], rest: Str = no_body) -> List<u8> {
  concat([
    "HTTP/1.1 {status} Status\r\n",
    headers,
    if headers.is_empty() { "" } else { "\r\n" },
    rest,
  ])
}

pub fn send_and_close(bytes: [u8], after_ms: Int = 5) -> List<Step> {
  [Step { after_ms, action: :send(copy bytes) }, Step { action: :close }]
}

pub fn answer(status: Int, headers: [u8] = [], rest: Str = no_body) -> List<Step> {
  send_and_close(answer_bytes(status, headers, rest))
}

// The same answer, from a server that then leaves the connection open.
pub fn left_open(reply: [Step]) -> List<Step> { copy reply[..1] }

pub fn ok(body: Str) -> List<Step> { answer(200, rest: framed(body)) }
pub fn throttle(seconds: Int) -> List<Step> { left_open(answer(429, "retry-after: {seconds}")) }

pub data Request { target: Text, at_ms: Int }

// Runs `program` against a server that gives these replies in order, and returns what it was asked.
pub fn converse<R: Owned>(
  replies: [List<Step>],
  attempts: Attempts = 3,
  dials: [fake_net.ConnectOutcome] = [],
  program: concurrent fn(Instrument) -> R,
) -> (R, List<Request>) {
  client = instrument.at("http://instrument:80", interval: 200ms, attempts)
  var requests = List<Request>()
  run = with_peers(
    100h,
    [test_peers.Server { port: 80, dials: copy dials }],
    [],
    (event, received) => {
      message = test_peers.read_http_message(edit received) else return []
      target = message.split(' ').get(1) else panic("a request has a target")
      requests.push(Request { target, at_ms: event.at_ms })
      replies[requests.size - 1]
    },
    () => program(client),
  )
  expect requests.size == replies.size and run.unfinished_steps.is_empty()
  (take run.result else panic("the program didn't finish"), requests)
}

// Five readings, in three chunks.
pub const offer = Offer {
  id: "a",
  sweep: Sweep { start: -500, step: 10, points: 5 },
  chunk_points: 2,
}

pub fn first_chunk() -> List<Step> { ok(`{"start_mv": -500, "currents_na": [1, 2]}`) }
pub fn middle_chunk() -> List<Step> { ok(`{"start_mv": -480, "currents_na": [3, 4]}`) }
pub fn last_chunk() -> List<Step> { ok(`{"start_mv": -460, "currents_na": [5]}`) }

// Returns the two middle readings of a pull in which the middle chunk gets these replies.
pub fn middle_after(replies: [List<Step>]) -> List<Reading> {
  script: List<List<Step>> = [first_chunk()] + replies + [last_chunk()]
  (scan, _) = converse(script, server => server.pull("s", offer))
  expect scan.readings[..2] == [:fetched(1), :fetched(2)] and scan.readings[4] == :fetched(5)
  copy scan.readings[2..4]
}

pub fn both_lost(loss: Loss) -> List<Reading> { [:lost(loss), :lost(loss)] }

// Returns the milliseconds between each request and the next, in a pull that gets these replies.
pub fn waits(
  replies: [List<Step>],
  attempts: Attempts = 3,
  dials: [fake_net.ConnectOutcome] = [],
) -> List<Int> {
  (_, requests) = converse(replies, attempts, dials, server => server.pull("s", offer))
  List.filled_by(requests.size - 1, index => requests[index + 1].at_ms - requests[index].at_ms)
}

// Whether a wait is as long as it should be, and longer only by the time that messages take.
pub fn lasts(wait_ms: Int, expected: Duration) -> Bool { 0 <= wait_ms - expected.ms() <= 50 }

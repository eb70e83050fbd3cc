// An instrument's server for the tests that run the whole tool. It follows README.md's protocol.
import server/scenarios { FakeResponse, PeerRequest, Peers }

// `currents` are as the JSON spells them, so a reading that was lost is "null".
pub data FakeScan {
  id: Text = "1",
  start_mv: Int,
  step_mv: Int,
  chunk_points: Int,
  currents: List<Text>,
  missing_chunk: Int? = none,
}

// A sample has scans, or else its list is a 503 with these headers.
pub type FakeSample = scans(List<FakeScan>) | unavailable(List<(Text, Text)>)

// A request is throttled if it comes less than `min_spacing` after the last one that was served.
pub shared type FakeInstrument {
  pub samples: Map<Text, FakeSample>,
  pub min_spacing: Duration = 0s,
  pub last_served: Moment = Moment.epoch(),
  pub last_wait: Duration = 0s,
  pub requests: Int = 0,
  pub throttled: Int = 0,
}

pub FakeInstrument is Peers {
  fn respond(edit self, request: PeerRequest) -> FakeResponse {
    @requests += 1
    if request.at - @last_served < @min_spacing {
      @throttled += 1
      return FakeResponse { status: 429, headers: [("retry-after", "1")] }
    }

    @last_wait = request.at - @last_served
    @last_served = request.at
    match @samples.get(request.query["sample"]) {
      some(:scans(scans)) => serve(request, scans)
      some(:unavailable(headers)) => FakeResponse { status: 503, headers }
      none => not_found()
    }
  }
}

fn serve(request: PeerRequest, scans: [FakeScan]) -> FakeResponse {
  match request.route {
    ["GET", "scans"] => FakeResponse {
      body: "\{\"scans\": [{scans.map(scan => scan.offer()).join(", ")}]\}",
    }
    ["GET", "chunk"] => {
      scan = scans.first_where(listed => listed.id == request.query["scan"]) else return not_found()
      scan.chunk(request.query["index"].to_int() else panic("chunks are numbered"))
    }
    else => not_found()
  }
}

fn FakeScan.offer(self) -> Text {
  sweep = "\{\"start_mv\": {@start_mv}, \"step_mv\": {@step_mv}, \"points\": {@currents.size}\}"
  "\{\"id\": \"{@id}\", \"chunk_points\": {@chunk_points}, \"sweep\": {sweep}\}"
}

fn FakeScan.chunk(self, index: Int) -> FakeResponse {
  if index == @missing_chunk { return not_found() }
  first = index * @chunk_points
  start_mv = @start_mv + @step_mv * first
  currents = @currents[first..].first_items(@chunk_points).join(", ")
  FakeResponse { body: "\{\"start_mv\": {start_mv}, \"currents_na\": [{currents}]\}" }
}

fn not_found() -> FakeResponse { FakeResponse { status: 404 } }

// It runs from -1200 to -50 mV in four chunks, and each chunk has one metal's peak. They're 10, 11,
// 12 and 13 nA tall in scan 1, and 20 to 23 in scan 2.
pub fn river_scan(number: Int) -> FakeScan {
  currents = [0, 1, 2, 3].flat_map(chunk => [7, 7, 7 + 10 * number + chunk, 7, 7, 7])
  FakeScan {
    id: "{number}",
    start_mv: -1200,
    step_mv: 50,
    chunk_points: 6,
    currents: currents.map(current => "{current}"),
  }
}

// The sample "weir" has two whole scans, and "outfall" has one that lacks lead's chunk.
pub fn river_instrument() -> FakeInstrument {
  var samples = Map<Text, FakeSample>()
  samples["weir"] = :scans([river_scan(1), river_scan(2)])
  samples["outfall"] = :scans([FakeScan { ..river_scan(1), missing_chunk: 2 }])
  FakeInstrument { samples }
}

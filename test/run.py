#!/usr/bin/env python3
# Runs the built tool, $PROGRAM, against a small real server on the loopback address.
import csv
import http.server
import json
import math
import os
import ssl
import subprocess
import threading
import time
import urllib.parse

# Each metal's bell curve: its potential in mV and its height in nA.
PEAKS = {"zinc": (-1050, 80), "cadmium": (-680, 45), "lead": (-440, 120), "copper": (-100, 60)}
WIDTH_MV = 20
WINDOWS = "zinc,-1200,-900\ncadmium,-800,-560\nlead,-555,-320\ncopper,-250,50\n"

RIVER = {"id": "1", "chunk_points": 50, "sweep": {"start_mv": -1300, "step_mv": 2, "points": 701}}
LARGEST = {
    "id": "1",
    "chunk_points": 1_000_000,
    "sweep": {"start_mv": -10_000, "step_mv": 0.001, "points": 20_000_001},
}


def river_chunk(index):
    potentials = [-1300 + 2 * point for point in range(701)][50 * index : 50 * (index + 1)]
    currents = [
        300 + 0.1 * mv + sum(h * math.exp(-(((mv - top) / WIDTH_MV) ** 2) / 2) for top, h in PEAKS.values())
        for mv in potentials
    ]
    return {"start_mv": potentials[0], "currents_na": currents}


# The lowest current at both ends of the sweep, and the highest everywhere between.
def largest_chunk(index):
    currents = [100_000_000] * (1 if index == 20 else 1_000_000)
    if index in (0, 20):
        currents[0] = -100_000_000
    return {"start_mv": -10_000 + 1000 * index, "currents_na": currents}


# The lowest current and the highest by turns, so that all but the sweep's ends are spikes.
def spiky_chunk(index):
    currents = [-100_000_000] if index == 20 else [-100_000_000, 100_000_000] * 500_000
    return {"start_mv": -10_000 + 1000 * index, "currents_na": currents}


class Instrument(http.server.BaseHTTPRequestHandler):
    requests = []

    def do_GET(self):
        url = urllib.parse.urlsplit(self.path)
        query = dict(urllib.parse.parse_qsl(url.query))
        self.requests.append((time.monotonic(), self.path))
        if len(self.requests) == 3:
            self.reply(429, {}, [("Retry-After", "2")])
        elif url.path == "/scans":
            self.reply(200, {"scans": [LARGEST if query["sample"] in ("largest", "spiky") else RIVER]})
        elif query["sample"] == "busy" and query["index"] == "0":
            self.reply(502, {}, [("Retry-After", "1")])
        elif query["sample"] == "largest":
            self.reply(200, largest_chunk(int(query["index"])))
        elif query["sample"] == "spiky":
            self.reply(200, spiky_chunk(int(query["index"])))
        elif query["sample"] == "outfall" and query["index"] == "8":
            self.reply(404, {})
        else:
            self.reply(200, river_chunk(int(query["index"])))

    def reply(self, status, value, headers=()):
        body = json.dumps(value).encode()
        self.send_response(status)
        for name, text in [("Content-Length", str(len(body))), *headers]:
            self.send_header(name, text)
        self.end_headers()
        self.wfile.write(body)

    def log_message(self, *_):
        pass


# It marks an answer's end only by closing the connection, and cuts the first one short.
class UnmarkedInstrument(Instrument):
    requests = []

    def reply(self, status, value, headers=()):
        body = json.dumps(value).encode()
        self.send_response(status)
        self.end_headers()
        self.wfile.write(body[:-9] if len(self.requests) == 1 else body)


def pull(windows, *arguments, **settings):
    with open("windows.csv", "w") as file:
        file.write("metal,from_mv,to_mv\n" + windows)
    run = subprocess.run(
        [os.environ["PROGRAM"], "--interval", "20ms", "windows.csv", *arguments],
        env={**os.environ, "INSTRUMENT_URL": f"http://127.0.0.1:{server.server_port}", **settings},
        stdout=subprocess.PIPE,
        text=True,
    )
    print(run.stdout, end="")
    return run.returncode, list(csv.DictReader(run.stdout.splitlines()))


def test_river_samples():
    code, rows = pull(WINDOWS, "weir", "outfall")
    assert code == 1
    assert [row["finding"] for row in rows] == ["peak"] * 4 + ["gap", "peak", "peak", "not_measured", "peak"]
    assert (rows[4]["from_mv"], rows[4]["to_mv"]) == ("-500.000", "-402.000")

    for row in rows:
        if row["finding"] == "peak":
            top, height = PEAKS[row["metal"]]
            area = height * WIDTH_MV * math.sqrt(2 * math.pi)
            assert float(row["potential_mv"]) == top, row
            assert abs(float(row["height_na"]) - height) <= 0.002, row
            assert abs(float(row["area_na_mv"]) - area) <= 0.1, row

    (throttled_at, throttled_path), (retried_at, retried_path) = Instrument.requests[2:4]
    assert retried_path == throttled_path and retried_at - throttled_at >= 2


def test_wait_after_last_attempt():
    code, rows = pull(WINDOWS, "--attempts", "2", "busy")
    assert code == 1 and rows[0]["reason"] == "the server answered with status 502"

    times = [at for at, path in Instrument.requests if "sample=busy" in path]
    waits = [later - earlier for earlier, later in zip(times, times[1:])]
    assert len(times) == 17 and waits[1] >= 1 and waits[2] >= 1, waits


def test_largest_scan():
    code, [row] = pull("lead,-10000,10000\n", "largest")
    assert code == 0
    assert (row["height_na"], row["area_na_mv"]) == ("200000000.000", "3999999800000.000000"), row


def test_spike_limit_leaves_smooth_peaks():
    assert pull(WINDOWS, "--spike-limit", "5", "weir", "outfall") == pull(WINDOWS, "weir", "outfall")


# Each spike takes its neighbors' current, so the first high reading moves up by a step.
def test_most_spikes():
    code, [row] = pull("lead,-10000,10000\n", "--spike-limit", "199999999.999", "spiky")
    assert code == 0
    assert (row["potential_mv"], row["height_na"]) == ("-9999.998", "200000000.000"), row
    assert row["reason"] == "spikes replaced: 19999999", row


# Python's server closes without TLS's close_notify, which a simulated peer can't do.
def test_https_answers_with_no_length():
    subprocess.run(
        "openssl req -x509 -newkey rsa:2048 -nodes -keyout key.pem -out cert.pem -subj /CN=instrument"
        " -addext subjectAltName=IP:127.0.0.1 -addext basicConstraints=critical,CA:FALSE".split(),
        check=True,
        capture_output=True,
    )
    context = ssl.SSLContext(ssl.PROTOCOL_TLS_SERVER)
    context.load_cert_chain("cert.pem", "key.pem")
    secure = http.server.HTTPServer(("127.0.0.1", server.server_port + 1), UnmarkedInstrument)
    secure.socket = context.wrap_socket(secure.socket, server_side=True)
    threading.Thread(target=secure.serve_forever, daemon=True).start()

    url = f"https://127.0.0.1:{secure.server_port}"
    code, rows = pull(WINDOWS, "--attempts", "2", "weir", INSTRUMENT_URL=url, SSL_CERT_FILE=os.path.abspath("cert.pem"))
    assert code == 0 and [row["finding"] for row in rows] == ["peak"] * 4, rows


server = http.server.ThreadingHTTPServer(("127.0.0.1", int(os.environ["PORT"])), Instrument)
threading.Thread(target=server.serve_forever, daemon=True).start()
test_river_samples()
test_wait_after_last_attempt()
test_largest_scan()
test_spike_limit_leaves_smooth_peaks()
test_most_spikes()
test_https_answers_with_no_length()

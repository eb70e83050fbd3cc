#!/usr/bin/env python3
# Runs a command with INSTRUMENT_URL set to a pretend instrument, which stops when the command does.
import http.server
import json
import math
import os
import subprocess
import sys
import threading
import urllib.parse

# The height of the lead peak in each of a sample's scans, in nA.
SAMPLES = {"blanks": [1, 2, 3], "weir": [22], "weir+1": [32], "weir+2": [42]}
START_MV, STEP_MV, POINTS, CHUNK_POINTS = -600, 5, 65, 40


# A bell curve at -440 mV, on a sloping background.
def current(mv, height):
    return round(300 + 0.1 * mv + height * math.exp(-(((mv + 440) / 20) ** 2) / 2), 3)


def listing(heights):
    sweep = {"start_mv": START_MV, "step_mv": STEP_MV, "points": POINTS}
    return {"scans": [{"id": str(n + 1), "chunk_points": CHUNK_POINTS, "sweep": sweep} for n in range(len(heights))]}


def chunk(height, index):
    potentials = [START_MV + STEP_MV * point for point in range(POINTS)][index * CHUNK_POINTS :][:CHUNK_POINTS]
    return {"start_mv": potentials[0], "currents_na": [current(mv, height) for mv in potentials]}


class Instrument(http.server.BaseHTTPRequestHandler):
    def do_GET(self):
        url = urllib.parse.urlsplit(self.path)
        query = dict(urllib.parse.parse_qsl(url.query))
        heights = SAMPLES.get(query.get("sample"))
        if heights is None:
            self.reply(404, {})
        elif url.path == "/scans":
            self.reply(200, listing(heights))
        else:
            self.reply(200, chunk(heights[int(query["scan"]) - 1], int(query["index"])))

    def reply(self, status, value):
        body = json.dumps(value).encode()
        self.send_response(status)
        self.send_header("Content-Length", str(len(body)))
        self.end_headers()
        self.wfile.write(body)

    def log_message(self, *_):
        pass


if len(sys.argv) < 2:
    sys.exit("usage: with_instrument.py COMMAND...")

server = http.server.HTTPServer(("127.0.0.1", 0), Instrument)
threading.Thread(target=server.serve_forever, daemon=True).start()
sys.exit(subprocess.call(sys.argv[1:], env={**os.environ, "INSTRUMENT_URL": f"http://127.0.0.1:{server.server_port}"}))

"""A stand-in for the other side's portal, which keeps everything in memory.

python3 demo/portal.py PORT serves the API in README.md for ten minutes. Its token is "demo".
"""
import http.server
import json
import sys
import threading
import time

uploads = {}  # volume -> hash -> contents
released = {}  # volume -> (release, contents)


def release(volume, wanted):
    if volume in released:
        current = released[volume][0]
        if current["revision"] >= wanted["revision"]:
            return 200 if current == wanted else 409
    if wanted["sha256"] not in uploads.get(volume, {}):
        return 404
    released[volume] = (wanted, uploads.pop(volume)[wanted["sha256"]])
    return 200


def respond(route, body):
    match route:
        case ["PUT", "volumes", volume, "uploads", digest]:
            uploads.setdefault(volume, {})[digest] = body
            return 200, b""
        case ["GET", "volumes", volume, "uploads", digest] if digest in uploads.get(volume, {}):
            return 200, uploads[volume][digest]
        case ["PUT", "volumes", volume, "release"]:
            return release(volume, json.loads(body)), body
        case ["GET", "volumes", volume, "release"] if volume in released:
            return 200, json.dumps(released[volume][0]).encode()
        case ["GET", "volumes", volume] if volume in released:  # What the other side reads.
            return 200, released[volume][1]
    return 404, b""


class Handler(http.server.BaseHTTPRequestHandler):
    def do_GET(self):
        body = self.rfile.read(int(self.headers.get("Content-Length", 0)))
        status, reply = 401, b""
        if self.headers["Authorization"] == "Bearer demo":
            status, reply = respond([self.command, *self.path.split("/")[1:]], body)
        self.send_response(status)
        self.send_header("Content-Length", str(len(reply)))
        self.end_headers()
        self.wfile.write(reply)

    do_PUT = do_GET

    def log_message(self, *_):
        pass


def start(port):
    server = http.server.HTTPServer(("127.0.0.1", port), Handler)
    threading.Thread(target=server.serve_forever, daemon=True).start()


if __name__ == "__main__":
    start(int(sys.argv[1]))
    time.sleep(600)

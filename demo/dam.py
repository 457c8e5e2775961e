"""A stand-in for the scheduler and the gauge, to try the command on: python3 demo/dam.py PORT

Its clock stands at 09:00 on 2027-03-01, and the release at 07:00 was 6 units short.
It keeps its orders in memory, and stops after ten minutes.
"""
import http.server
import json
import sys
import threading
import time
from urllib.parse import parse_qsl, unquote, urlsplit

NOW = "2027-03-01T09:00:00Z"


class Dam(http.server.HTTPServer):
    def __init__(self, port):
        super().__init__(("127.0.0.1", port), Handler)
        self.version = 0
        self.orders = {}
        self.readings = {f"2027-03-01T{hour:02}:00:00Z": 4 if hour == 7 else 10 for hour in range(9)}
        threading.Thread(target=self.serve_forever, daemon=True).start()

    def schedule(self, start):
        earlier = [hour for hour in self.orders if hour < start]
        return {
            "version": self.version,
            "opening_flow": self.orders[max(earlier)]["flow"] if earlier else 10,
            "orders": [{"hour": hour, **order} for hour, order in self.orders.items() if hour >= start],
        }

    def releases(self, start, end):
        hours = [hour for hour in self.readings if start <= hour < end]
        return {"readings": [{"hour": hour, "released": self.readings[hour]} for hour in hours]}


class Handler(http.server.BaseHTTPRequestHandler):
    def do_GET(self):
        url = urlsplit(self.path)
        query = dict(parse_qsl(url.query))
        if url.path == "/clock":
            self.reply(200, {"now": NOW})
        elif url.path == "/orders":
            self.reply(200, self.server.schedule(query["from"]))
        elif url.path == "/releases":
            self.reply(200, self.server.releases(query["from"], query["until"]))
        else:
            self.reply(404, {})

    def do_PUT(self):
        dam = self.server
        hour = unquote(self.path.removeprefix("/orders/"))
        order = json.loads(self.rfile.read(int(self.headers["Content-Length"])))
        if self.headers["If-Match"] != f'"{dam.version}"':
            self.reply(412, {})
        elif hour <= NOW:
            self.reply(409, {})
        else:
            dam.orders[hour] = order
            dam.version += 1
            self.reply(200, {"version": dam.version})

    def reply(self, status, value):
        body = json.dumps(value).encode()
        self.send_response(status)
        self.send_header("Content-Length", str(len(body)))
        self.end_headers()
        self.wfile.write(body)

    def log_message(self, *_):
        pass


if __name__ == "__main__":
    Dam(int(sys.argv[1]))
    time.sleep(600)

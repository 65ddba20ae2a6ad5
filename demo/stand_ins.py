"""A stand-in origin and delivery servers, in memory, for trying the publisher.

    python3 demo/stand_ins.py PORT LAG...

The origin listens on PORT, and takes the token "demo". For each LAG, a delivery server listens on
the next port, and shows drafts and changes that many seconds late. They stop after ten minutes.
"""
import bisect
import hashlib
import http.server
import json
import sys
import threading
import time
import urllib.parse


class Site:
    def __init__(self):
        self.lock = threading.Lock()
        self.drafts = {}  # hash -> (when it was uploaded, its bytes)
        self.changes = []  # for each version from 1, (when it was made, the records that it set)
        self.records = {}  # address -> each record that it has had, oldest first

    def version_at(self, moment):
        return bisect.bisect_right(self.changes, moment, key=lambda change: change[0])

    def content(self, address, version):
        for record in reversed(self.records.get(address, [])):
            if record["since"] <= version:
                return record["editions"][-1]["content"] if record["editions"] else None
        return None

    def origin_reply(self, method, path, body):
        if (method, path) == ("GET", "/site"):
            records = {address: history[-1] for address, history in self.records.items()}
            return 200, {}, json.dumps({"version": len(self.changes), "records": records}).encode()
        if method == "PUT" and path.startswith("/drafts/"):
            draft = path.removeprefix("/drafts/")
            if draft != hashlib.sha256(body).hexdigest():
                return 400, {}, b""
            self.drafts.setdefault(draft, (time.monotonic(), body))
            return 200, {}, b""
        if (method, path) == ("POST", "/changes"):
            change = json.loads(body)
            if change["after"] != len(self.changes):
                return 409, {}, b""
            self.changes.append((time.monotonic(), change["records"]))
            for address, record in change["records"].items():
                self.records.setdefault(address, []).append(record)
            return 200, {}, b""
        return 404, {}, b""

    def delivery_reply(self, path, lag):
        moment = time.monotonic() - lag
        version = self.version_at(moment)
        headers = {"Site-Version": version}
        draft = self.drafts.get(path.removeprefix("/_drafts/"))
        if draft and draft[0] <= moment:
            return 200, headers, draft[1]
        content = self.content(path, version)
        if content is None:
            return 404, headers, b""
        if content["type"] == "redirect":
            # Browsers would remember a 301, even after a rollback has removed the page that it led to.
            return 302, headers | {"Location": urllib.parse.quote(content["to"])}, b""
        return 200, headers | {"Content-Type": content["media_type"]}, self.drafts[content["draft"]][1]


class Handler(http.server.BaseHTTPRequestHandler):
    protocol_version = "HTTP/1.1"
    disable_nagle_algorithm = True

    def respond(self):
        site, lag = self.server.site, self.server.lag
        path = urllib.parse.unquote(self.path.partition("?")[0])
        sent = self.rfile.read(int(self.headers.get("Content-Length", 0)))
        with site.lock:
            if lag is not None:
                status, headers, body = site.delivery_reply(path, lag)
            elif self.headers.get("Authorization") == "Bearer demo":
                status, headers, body = site.origin_reply(self.command, path, sent)
            else:
                status, headers, body = 401, {}, b""
        self.send_response(status)
        for name, value in (headers | {"Content-Length": len(body)}).items():
            self.send_header(name, value)
        self.end_headers()
        self.wfile.write(body)

    do_GET = do_PUT = do_POST = respond

    def log_message(self, *_):
        pass


class Server(http.server.ThreadingHTTPServer):
    request_queue_size = 128


def start(port, lags):
    """Serves a new site in the background. Returns it, the origin's URL and the others' URLs."""
    site, urls = Site(), []
    for offset, lag in enumerate([None, *lags]):
        server = Server(("127.0.0.1", port + offset), Handler)
        server.site, server.lag = site, lag
        threading.Thread(target=server.serve_forever, daemon=True).start()
        urls.append(f"http://127.0.0.1:{port + offset}")
    return site, urls[0], urls[1:]


if __name__ == "__main__":
    start(int(sys.argv[1]), [float(lag) for lag in sys.argv[2:]])
    time.sleep(600)

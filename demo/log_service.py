"""A stand-in for the two log services, for the demo and the scripts in test/."""
import collections
import datetime
import http.server
import json
import os
import subprocess
import threading
import time

PAGE_SIZE = 500
ORIGIN = datetime.datetime(2027, 1, 6, 9, 0)


def entry(id, event, host, ms, **fields):
    """An entry whose clock read `ms` after ORIGIN. The field `late` delays its indexing, in seconds."""
    moment = ORIGIN + datetime.timedelta(milliseconds=ms)
    return {"id": id, "event": event, "host": host, "time": moment.isoformat() + "Z", **fields}


def ran(id, host, start, finish, **fields):
    return [entry(id, "start", host, start, **fields), entry(id, "finish", host, finish)]


def asked(id, host, sent, received, **fields):
    return [entry(id, "sent", host, sent, **fields), entry(id, "received", host, received)]


def serve(entries):
    """Serves these entries on a free loopback port until this process ends, and returns the URL."""
    mentions = collections.defaultdict(list)
    for position, each in enumerate(entries):
        for field in ("id", "parent", "request"):
            mentions[each.get(field)].append(position)
    began = time.monotonic()

    class Search(http.server.BaseHTTPRequestHandler):
        def do_POST(self):
            query = json.loads(self.rfile.read(int(self.headers["Content-Length"])))
            found = sorted({position for id in query["ids"] for position in mentions.get(id, [])})
            first = int(query.get("cursor", 0))
            page = [entries[position] for position in found[first : first + PAGE_SIZE]]
            age = time.monotonic() - began
            body = json.dumps({
                "entries": [each for each in page if each.get("late", 0) <= age],
                "next": str(first + PAGE_SIZE) if first + PAGE_SIZE < len(found) else None,
            }).encode()
            self.send_response(200)
            self.send_header("Content-Length", str(len(body)))
            self.end_headers()
            self.wfile.write(body)

        def log_message(self, *_):
            pass

    server = http.server.ThreadingHTTPServer(("127.0.0.1", 0), Search)
    threading.Thread(target=server.serve_forever, daemon=True).start()
    return f"http://127.0.0.1:{server.server_port}"


def run(command, app_entries, job_entries, **options):
    """Runs the command against two services that hold these entries."""
    settings = {"APP_LOGS_URL": serve(app_entries), "JOB_LOGS_URL": serve(job_entries)}
    return subprocess.run(command, env={**os.environ, **settings}, **options)

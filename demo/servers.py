"""Runs a command against stand-ins for both servers, which stop when it ends.

    python3 demo/servers.py PROGRAM tide [OPTIONS]
"""
import http.server
import json
import os
import pathlib
import subprocess
import sys
import threading
import urllib.parse


def answer(film, path, page_size):
    url = urllib.parse.urlsplit(path)
    cuts = {**film.get("earlier", {}), film["revision"]: film}
    match [urllib.parse.unquote(part) for part in url.path.split("/")[1:]]:
        case [_, "films", name, *_] if name != film["name"]:
            return None
        case ["edit", "films", _, "revisions", asked] if asked in ("latest", *cuts):
            revision = film["revision"] if asked == "latest" else asked
            return {"id": revision, "reels": cuts[revision]["reels"]}
        case ["edit", "films", _, "revisions", revision, "sequences", name]:
            if revision in cuts and name in cuts[revision]["sequences"]:
                return {"id": name, "revision": revision, "clips": cuts[revision]["sequences"][name]}
        case ["vendor", "films", _, ("jobs" | "deliveries" | "approvals") as kind]:
            start = int(urllib.parse.parse_qs(url.query).get("cursor", ["0"])[0])
            end = start + page_size
            return {"items": film[kind][start:end], "next": str(end) if end < len(film[kind]) else None}


def run(film, command, page_size=2, **options):
    class Handler(http.server.BaseHTTPRequestHandler):
        def do_GET(self):
            value = answer(film, self.path, page_size)
            body = json.dumps(value).encode()
            self.send_response(404 if value is None else 200)
            self.send_header("Content-Length", str(len(body)))
            self.end_headers()
            self.wfile.write(body)

        def log_message(self, *_):
            pass

    class Server(http.server.ThreadingHTTPServer):
        request_queue_size = 64

        # When one call fails, the command hangs up on the others.
        def handle_error(self, request, address):
            if not isinstance(sys.exc_info()[1], ConnectionError):
                super().handle_error(request, address)

    with Server(("127.0.0.1", 0), Handler) as server:
        threading.Thread(target=server.serve_forever, daemon=True).start()
        url = f"http://127.0.0.1:{server.server_port}"
        settings = {
            "EDIT_URL": f"{url}/edit",
            "EDIT_TOKEN": "placeholder",
            "VENDOR_URL": f"{url}/vendor",
            "VENDOR_TOKEN": "placeholder",
        }
        try:
            return subprocess.run(command, env={**os.environ, **settings}, **options)
        finally:
            server.shutdown()


if __name__ == "__main__":
    if len(sys.argv) < 2:
        sys.exit(__doc__)
    sample = json.loads(pathlib.Path(__file__).with_name("tide.json").read_text())
    sys.exit(run(sample, sys.argv[1:]).returncode)

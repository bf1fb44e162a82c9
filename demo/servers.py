"""A made-up build server and benchmark archive, with known slowdowns, for trying the command.

    python3 demo/servers.py [--builds N] [--shaders N] [--seed N] [--fix BUILD] COMMAND...

Runs COMMAND with BUILDS_URL and ARCHIVE_URL set, and stops when it ends. Most shaders have 1% of
noise and every 50th has 4%. One timing in 200 is a spike, and one build in 12 has no report.
With --fix, the slowdown of shaders 1 and 2 is fixed in the build with that number.
"""
import argparse
import http.server
import json
import os
import random
import subprocess
import sys
import threading

PAGE_SIZE = 500


class World:
    def __init__(self, builds, shaders, seed, fix=None):
        self.builds, self.shaders, self.seed = builds, shaders, seed
        self.first_culprit = builds * 3 // 10  # slows shaders 1 and 2 on every machine
        self.fix = builds if fix is None else fix  # takes that slowdown back
        self.source_edit = builds * 4 // 10  # shader 4 is rewritten, and takes twice as long
        self.second_culprit = builds * 6 // 10  # slows shader 3 on one GPU, amid missing builds
        self.driver_update = builds * 8 // 10  # makes everything on the other GPU slower

    def has_report(self, build):
        if abs(build - self.first_culprit) <= 1 or abs(build - self.second_culprit) == 3:
            return True
        if abs(build - self.second_culprit) < 3:
            return False
        return random.Random(f"{self.seed} missing {build}").random() > 1 / 12

    def timing(self, rng, build, gpu, shader):
        time, source = 50_000 + shader * 7919 % 400_000, f"{shader:04x}a"
        if shader in (1, 2) and self.first_culprit <= build < self.fix:
            time *= 1.12
        if shader == 3 and gpu == "Heron" and build >= self.second_culprit:
            time *= 1.3
        if shader == 4 and build >= self.source_edit:
            time, source = time * 2, f"{shader:04x}b"
        if gpu == "Kite" and build >= self.driver_update:
            time *= 1.2
        if rng.random() < 1 / 200:
            time *= rng.uniform(1.1, 2)
        time *= rng.lognormvariate(0, 0.04 if shader % 50 == 49 else 0.01)
        samples = [round(time * rng.uniform(0.995, 1.005)) for _ in range(3)]
        return {"name": f"shader-{shader}", "source": source, "nanoseconds": samples}

    def report(self, build):
        rng = random.Random(f"{self.seed} report {build}")
        runs = []
        for gpu in ("Heron", "Kite"):
            driver = "2.0" if gpu == "Kite" and build >= self.driver_update else "1.0"
            shaders = [self.timing(rng, build, gpu, shader) for shader in range(self.shaders)]
            runs.append({"setup": {"gpu": gpu, "driver": driver}, "shaders": shaders})
        return {"build": f"b{build}", "runs": runs}

    def build_server(self, path):
        start = int(path.partition("?cursor=")[2] or 0)
        end = min(start + PAGE_SIZE, self.builds)
        builds = [{"id": f"b{build}"} for build in range(start, end)]
        return {"builds": builds, "next": str(end) if end < self.builds else None}

    def archive(self, path):
        build = int(path.removeprefix("/reports/b"))
        return self.report(build) if self.has_report(build) else None


def serve(answer):
    """Starts a server that sends answer(path) as JSON, or a 404 for None. Returns its address."""

    class Handler(http.server.BaseHTTPRequestHandler):
        def do_GET(self):
            found = answer(self.path)
            body = json.dumps(found).encode()
            self.send_response(404 if found is None else 200)
            self.send_header("Content-Length", str(len(body)))
            self.end_headers()
            self.wfile.write(body)

        def log_message(self, *_):
            pass

    class Server(http.server.ThreadingHTTPServer):
        request_queue_size = 64

    server = Server(("127.0.0.1", 0), Handler)
    threading.Thread(target=server.serve_forever, daemon=True).start()
    return f"http://127.0.0.1:{server.server_port}"


def main():
    parser = argparse.ArgumentParser()
    parser.add_argument("--builds", type=int, default=1000)
    parser.add_argument("--shaders", type=int, default=20)
    parser.add_argument("--seed", type=int, default=1)
    parser.add_argument("--fix", type=int)
    parser.add_argument("command", nargs=argparse.REMAINDER)
    options = parser.parse_args()

    world = World(options.builds, options.shaders, options.seed, options.fix)
    addresses = {"BUILDS_URL": serve(world.build_server), "ARCHIVE_URL": serve(world.archive)}
    sys.exit(subprocess.call(options.command, env={**os.environ, **addresses}))


if __name__ == "__main__":
    main()

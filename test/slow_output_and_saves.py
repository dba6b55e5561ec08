#!/usr/bin/env python3
# Runs closes of the built program that can't print or save as fast as their figures come. Every
# expense goes to pumps, the plan polls every second, and every cutoff is 10 seconds.
import collections
import concurrent.futures
import contextlib
import http.server
import json
import os
import subprocess
import threading
import time

CUTOFF = 10
Bill = collections.namedtuple("Bill", "name ready amount estimate")
firms, asked = {}, collections.defaultdict(lambda: collections.defaultdict(list))
starts = {}


# A firm's time is counted from its first request, so that a slow start doesn't matter.
class Systems(http.server.BaseHTTPRequestHandler):
    def do_GET(self):
        _, firm, system, _ = self.path.split("/")
        now = time.monotonic() - starts.setdefault(firm, time.monotonic())
        asked[firm][system].append(now)
        figures = {bill.name: bill.amount for bill in firms[firm][system] if bill.ready <= now}
        body = json.dumps({"month": "2027-01", "figures": figures}).encode()
        with contextlib.suppress(ConnectionError):  # A close hangs up once it has every figure.
            self.send_response(200)
            self.send_header("Content-Length", str(len(body)))
            self.end_headers()
            self.wfile.write(body)

    def log_message(self, *_):
        pass


class Server(http.server.ThreadingHTTPServer):
    request_queue_size = 128


def write_plan(firm):
    url = f"http://127.0.0.1:{server.server_port}/{firm}"
    plan = {"poll_seconds": 1, "systems": [], "expenses": [], "product_lines": ["pumps"]}
    for system, bills in firms[firm].items():
        plan["systems"].append({"name": system, "url": f"{url}/{system}", "cutoff_seconds": CUTOFF})
        for bill in bills:
            expense = {"name": bill.name, "system": system, "to": "pumps"}
            if bill.estimate is not None:
                expense["estimate"] = {"value": bill.estimate, "approved_by": "Ruth"}
            plan["expenses"].append(expense)
    with open(f"{firm}.json", "w") as file:
        json.dump(plan, file)


def expect_no_estimates(firm, bills_by_system, unread_seconds=0):
    firms[firm] = bills_by_system
    write_plan(firm)
    start = time.monotonic()
    words = [os.environ["PROGRAM"], "close", "2027-01", "--plan", f"{firm}.json", "--books", firm]
    closing = subprocess.Popen(words, stdout=subprocess.PIPE, stderr=subprocess.STDOUT, text=True)
    try:
        time.sleep(unread_seconds)
        output = closing.communicate(timeout=150)[0]
    finally:
        closing.kill()
    print(f"{firm}: {time.monotonic() - start:.2f} s")

    assert closing.returncode == 0, output[-2000:]
    total = sum(bill.amount for bills in bills_by_system.values() for bill in bills)
    pumps = output.split("\n  pumps  ")[1].split("\n")[0].split()
    assert pumps == [f"{total}.00", "not", "approved"], (firm, pumps)

    progress = output.split("Cost statement")[0].splitlines()
    assert sorted(progress) == sorted(
        f"{system}: {line}"
        for system, bills in bills_by_system.items()
        for bill in bills
        for line in [
            f"figure {bill.name} = {bill.amount}.00 (from its system)",
            f"post {bill.amount}.00 from {bill.name} to pumps",
        ]
    )


def unread_progress(gas_estimate):
    works = [Bill(f"invoice-{n}", 0, 100, None) for n in range(1000)]
    utility = [Bill("gas", 2, 930, gas_estimate)]
    expect_no_estimates(f"unread-{gas_estimate}", {"works": works, "utility": utility}, 12)


def slow_saves():
    bills = lambda system: [Bill(f"{system}-{n}", 8 * n / 999, 100, 90) for n in range(1000)]
    expect_no_estimates("large", {f"s{n}": bills(f"s{n}") for n in range(50)})


server = Server(("127.0.0.1", int(os.environ["PORT"])), Systems)
threading.Thread(target=server.serve_forever, daemon=True).start()
with concurrent.futures.ThreadPoolExecutor() as pool:
    list(pool.map(unread_progress, [900, None]))
slow_saves()

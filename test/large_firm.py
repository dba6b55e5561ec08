#!/usr/bin/env python3
# Runs each command of the built program over real sockets, for a firm far larger than a real one:
# a chain of 5,000 departments with an estimate at its head, fed by 20 systems.
import http.server
import json
import os
import subprocess
import threading
import time

DEPARTMENTS, SYSTEMS, LINES, IGNORED = 5000, 20, 50, 10_000
figures = {f"s{n}": {} for n in range(SYSTEMS)} | {"utility": {}}

# No system answers until all have been asked, so asking them in turn would never close the month.
asked, all_asked = set(), threading.Event()


class Systems(http.server.BaseHTTPRequestHandler):
    def do_GET(self):
        system = self.path.split("/")[1]
        asked.add(system)
        if len(asked) == len(figures):
            all_asked.set()
        all_asked.wait()
        month = self.path.split("/")[2].removesuffix(".json")
        body = json.dumps({"month": month, "figures": figures[system]}).encode()
        self.send_response(200)
        self.send_header("Content-Length", str(len(body)))
        self.end_headers()
        self.wfile.write(body)

    def log_message(self, *_):
        pass


class Server(http.server.ThreadingHTTPServer):
    request_queue_size = 64


def write_plan(url):
    estimate = {"value": 900, "approved_by": "Ruth"}
    plan = {
        "systems": [
            {"name": name, "url": f"{url}/{name}", "cutoff_seconds": 1 if name == "utility" else 120}
            for name in figures
        ],
        "expenses": [{"name": "gas", "system": "utility", "to": "d0", "estimate": estimate}],
        "usage": [],
        "departments": [],
        "product_lines": ["last"] + [f"line{n}" for n in range(LINES)],
    }
    plan["systems"][-1]["ignore"] = [f"x{n}" for n in range(IGNORED)]
    for n in range(DEPARTMENTS):
        system = f"s{n % SYSTEMS}"
        figures[system] |= {f"cost{n}": 1000 + n, f"passed{n}": 7.5, f"used{n}": 1 + n % 3}
        plan["expenses"].append({"name": f"cost{n}", "system": system, "to": f"d{n}"})
        plan["usage"] += [{"name": f"{name}{n}", "system": system} for name in ["passed", "used"]]
        spread = [
            {"to": f"d{n + 1}" if n + 1 < DEPARTMENTS else "last", "by": f"passed{n}"},
            {"to": f"line{n % LINES}", "by": f"used{n}"},
        ]
        plan["departments"].append({"name": f"d{n}", "spread": spread})
    with open("plan.json", "w") as file:
        json.dump(plan, file)


def run(command, *arguments, month="2027-01"):
    start = time.monotonic()
    words = [os.environ["PROGRAM"], command, month, *arguments]
    result = subprocess.run(words, capture_output=True, text=True, timeout=150)
    assert result.returncode == 0, result.stderr[-2000:]
    print(f"{command}: {time.monotonic() - start:.2f} s")
    return result.stdout


def row(statement, label):
    return statement.split(f"\n  {label}  ")[1].split("\n")[0].split()


server = Server(("127.0.0.1", int(os.environ["PORT"])), Systems)
threading.Thread(target=server.serve_forever, daemon=True).start()
write_plan(f"http://127.0.0.1:{server.server_port}")
other_costs = sum(1000 + n for n in range(DEPARTMENTS))

closed = run("close")
assert row(closed, "all product lines") == [f"{other_costs + 900}.00", "*"]
last, mark = row(closed, "last")[:2]
assert mark == "*"
run("approve", "d0=1900", f"last={last}", "--by", "Ruth")

# A revised estimate still marks the far end of the chain, whose total and approval don't change.
revised = run("estimate", "gas=960", "--by", "Tom")
assert revised.count("withdraw") == 1 and "withdraw approval of d0 " in revised
assert row(run("statement"), "last") == [last, "*", "approved", "by", "Ruth"]
run("approve", "d0=1960", "--by", "Ruth")

# The difference is used up within a few dozen steps, but the mark is cleared all the way down.
figures["utility"]["gas"] = 930
report = run("refresh")
assert 0 < report.count("reverse") < 200
assert report.count("withdraw") == 1 and "withdraw approval of d0 " in report

run("correct", "cost1=1002", "--by", "Tom")
restated = run("statement")
assert "*" not in restated
assert row(restated, "all product lines") == [f"{other_costs + 931}.00"]
assert row(restated, "last") == [last, "approved", "by", "Ruth"]
assert report in run("journal")


def approve_lines(month):
    text = run("statement", "--current", month=month)
    lines = ["last"] + [f"line{n}" for n in range(LINES)]
    run("approve", *[f"{line}={row(text, line)[0]}" for line in lines], "--by", "Ruth", month=month)


# January is issued, and February carries a late correction that reaches many product lines.
approve_lines("2027-01")
assert run("issue", "--by", "Ruth") == "issue 2027-01 (Ruth)\n"
issued = run("statement")
run("correct", "cost1=1001002", "--by", "Tom")
approve_lines("2027-01")
to_report = run("close", month="2027-02").split("\nTo report\n")[1]
assert row(to_report, "all product lines") == [f"{other_costs + 930 + 1_000_000}.00"]
approve_lines("2027-02")
*carries, _ = run("issue", "--by", "Ruth", month="2027-02").splitlines()
assert sum(int(carry.split()[1].replace(".", "")) for carry in carries) == 100_000_000
assert run("close") == issued
restated = run("statement", "--current")

# A reply that's nearly as large as one may be, with names that are uncounted or ignored.
others = [f"x{n}" for n in range(1_100_000)]
figures["utility"] |= dict.fromkeys(others, 1)
assert run("refresh") == "nothing changed\n"
listed = "".join(f"  {name} from utility\n" for name in sorted(others[IGNORED:]))
assert run("statement", "--current") == f"{restated}\nSent but not counted\n{listed}"
assert run("statement") == issued

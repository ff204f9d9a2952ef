#!/usr/bin/env python3
# Runs the built program, $PROGRAM, on requests that are very large, very wide and very deep.
import os
import random
import re
import sys
import time

sys.path.insert(0, os.path.join(os.path.dirname(os.path.abspath(__file__)), "..", "demo"))
from log_service import asked, entry, ran, run

rng = random.Random(1)
WAIT = 1_000_000


def check(title, entries, call_count, abandoned_count=0, retry_cost=0, least=None):
    began = time.monotonic()
    command = [os.environ["PROGRAM"], "r", "--wait", "0s", "--timeout", "2m"]
    command += ["--min", least] if least else []
    result = run(command, entries[0::2], entries[1::2], capture_output=True, text=True, check=True)
    print(f"{title}: {time.monotonic() - began:.1f} s")

    headline, timeline, chain = result.stdout.split("\n\n")[:3]
    retries = f"\nRetries cost {retry_cost} ms of that." if retry_cost else ""
    assert headline == f"r took {WAIT} ms.{retries}", headline
    counts = re.findall(r"- ([\d,]+) short calls? hidden", timeline)
    hidden_count = sum(int(count.replace(",", "")) for count in counts)
    assert (hidden_count > 0) == (least is not None)
    assert sum("|" in line for line in timeline.splitlines()) + hidden_count == call_count
    assert sum(int(line.split()[0]) for line in chain.splitlines()[1:]) == WAIT
    assert "out of order" not in timeline and timeline.count("outlasted") == abandoned_count
    return re.findall(r"^  (\S+) by (\S+) ms", result.stdout, re.MULTILINE)


def skewed_hosts(count):
    return [(f"h{number}", rng.randint(-5000, 5000)) for number in range(count)]


def random_tree(call_count, hosts, logs_sending):
    entries = ran("r", "web", 0, WAIT)
    calls = [("r", ("web", 0), 0, WAIT)]
    for number in range(1, call_count):
        parent, (caller, caller_error), begin, end = rng.choice(calls)
        sent, received = sorted(rng.randint(begin, end) for _ in range(2))
        start = min(sent + rng.randint(0, 3), received)
        finish = max(received - rng.randint(0, 3), start)
        id, (host, error) = f"c{number}", rng.choice(hosts)
        if logs_sending:
            entries += asked(id, caller, sent + caller_error, received + caller_error)
        entries += ran(id, host, start + error, finish + error, parent=parent)
        calls.append((id, (host, error), start, finish))
    return entries


def wide(call_count, hosts):
    entries = ran("r", "web", 0, WAIT)
    for number in range(1, call_count):
        host, error = rng.choice(hosts)
        start, finish = sorted(rng.randint(0, WAIT) + error for _ in range(2))
        entries += ran(f"c{number}", host, start, finish, parent="r")
    return entries


def abandoned(count):
    """Each of `count` calls is abandoned, and followed by a short one that's answered."""
    entries = ran("r", "web", 0, WAIT)
    for number in range(count):
        sent = number * WAIT // count
        entries += [entry(f"a{number}", "sent", "web", sent)]
        entries += ran(f"a{number}", "api", sent + 1, 2 * WAIT, parent="r")
        entries += ran(f"c{number}", "db", sent + rng.randint(1, 20), sent + 25, parent="r")
    return entries


def retried(count, hosts):
    """One call has `count` tries of 50 ms, each with an error of its own and a child."""
    entries = ran("r", "web", 0, WAIT)
    for number in range(1, count + 1):
        (host, error), end = rng.choice(hosts), number * WAIT // count
        entries += [
            entry("c", "sent", "web", end - 50, attempt=number, parent="r"),
            entry("c", "start", host, end - 48 + error, attempt=number),
            entry("c", "finish", host, end - 2 + error, attempt=number, error=f"busy {number}"),
            entry("c", "received", "web", end, attempt=number),
            *ran(f"q{number}", "db", end - 40, end - 10, parent="c"),
        ]
    return entries


def resent(count, hosts):
    """One call is sent `count` times with no numbers. Each run but the last times out, and has a child."""
    entries = ran("r", "web", 0, WAIT)
    for number in range(1, count + 1):
        host, end = rng.choice(hosts), number * WAIT // count
        failure = {"error": f"timeout {number % 100}"} if number < count else {}
        entries += [entry("c", "sent", "web", end - 50, parent="r"), entry("c", "received", "web", end, **failure)]
        entries += ran("c", host, end - 48, end - 2) + ran(f"q{number}", "db", end - 40, end - 10, parent="c")
    return entries


def fast_first_try(count, hosts):
    """One call has `count` tries. The first is on a fast clock, and has as many children."""
    entries = ran("r", "web", 0, WAIT) + ran("c", "fast", 2 * WAIT, 2 * WAIT + 50, parent="r")
    for number in range(2, count + 1):
        entries += ran("c", rng.choice(hosts), number * WAIT // count - 50, number * WAIT // count)
    for position, each in enumerate(entries[2:]):
        each["attempt"] = position // 2 + 1
    for number in range(count):
        entries += ran(f"q{number}", "db", 0, 50, parent="c")
    return entries


def deep(call_count):
    entries, parent = ran("r", "web", 0, WAIT), "r"
    for number, (host, error) in enumerate(skewed_hosts(call_count - 1), 1):
        entries += ran(f"c{number}", host, number + error, WAIT - number + error, parent=parent)
        parent = f"c{number}"
    return entries


check("50,000 calls on 1,000 machines", random_tree(50_000, skewed_hosts(1000), True), 50_000)
check("the same with only starts and finishes", random_tree(50_000, skewed_hosts(1000), False), 50_000)
check("50,000 overlapping children", wide(50_000, skewed_hosts(5000)), 50_000)
check("25,000 abandoned calls among as many others", abandoned(25_000), 50_001, 25_000)
check("2,000 levels, each on its own machine", deep(2000), 2000)
check("50,000 calls, less the short ones", random_tree(50_000, skewed_hosts(1000), True), 50_000, least="1s")
check("2,000 levels, all hidden", deep(2000), 2000, least="1h")

# Only the 50 ms before the first try and the 50 ms of the last aren't a cost of retrying.
check("10,000 tries of one call", retried(10_000, skewed_hosts(1000)), 20_002, retry_cost=WAIT - 100)

right_hosts = [f"h{number}" for number in range(1000)]
assert check("10,000 sendings of one call", resent(10_000, right_hosts), 10_002) == []
moved = check("10,000 tries, one on a fast clock", fast_first_try(10_000, right_hosts), 20_002, retry_cost=WAIT - 50)
assert moved == [("fast", str(-2 * WAIT))], moved

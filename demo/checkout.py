"""Runs a command against logs of one slow checkout: python3 demo/checkout.py tmp/main req-42"""
import sys

from log_service import asked, entry, ran, run

APP = [
    *ran("req-42", "web-1", 0, 1250, name="POST /checkout"),
    *ran("c1", "auth-1", 10, 60, name="check session", parent="req-42"),
    # These two overlap.
    *ran("c2", "stock-1", 70, 310, name="reserve stock", parent="req-42"),
    *ran("c3", "tax-1", 70, 190, name="quote tax", parent="req-42"),
    # The clock of pay-1 is 2.5 s fast.
    *asked("c4", "web-1", 320, 1200, name="charge card", parent="req-42"),
    *ran("c4", "pay-1", 2823, 3698),
    entry("c5", "start", "risk-1", 340, name="score fraud", parent="c4"),
    entry("c5", "finish", "risk-1", 1090, late=1),
    # Nothing that c6 logged was kept.
    *ran("c7", "db-1", 100, 280, name="lock rows", parent="c6", request="req-42"),
    entry("j1", "sent", "web-1", 1210, name="send receipt", parent="req-42", kind="job"),
    *ran("req-43", "web-1", 5, 40, name="GET /basket"),
]

JOBS = [
    *ran("j1", "worker-3", 1900, 2600),
    entry("c8", "start", "mail-1", 1950, name="deliver mail", parent="j1"),
]

sys.exit(run(sys.argv[1:], APP, JOBS).returncode)

#!/usr/bin/env python3
"""Runs the longest lists and the most appeals through the built server, and restarts it."""
import contextlib
import json
import os
import pathlib
import re
import subprocess
import tempfile
import time
import urllib.request

PASSWORD = "a-password"
EVENT_COUNT = 1000
LONGEST_TEXT = "\N{RUGBY FOOTBALL}" * 2000


def wait_for(find):
    deadline = time.monotonic() + 60
    while not (found := find()):
        assert time.monotonic() < deadline, "the server never got there"
        time.sleep(0.1)
    return found


@contextlib.contextmanager
def server(folder):
    """Runs the server, and gives the path of its log, which has the mail in it."""
    settings = dict(
        DATA=f"{folder}/data", SMTP="log", ADMIN_EMAIL="sam@example.com", ADMIN_PASSWORD=PASSWORD
    )
    log = pathlib.Path(folder, "log")
    with log.open("w") as output:
        process = subprocess.Popen(
            [os.environ["PROGRAM"]], env=os.environ | settings, stdout=output, stderr=output
        )
    try:
        wait_for(lambda: "\nready " in log.read_text())
        yield log
    finally:
        process.terminate()
        process.wait()


class Client:
    def __init__(self):
        self.opener = urllib.request.build_opener(
            urllib.request.ProxyHandler({}), urllib.request.HTTPCookieProcessor()
        )

    def call(self, export, /, **arguments):
        request = urllib.request.Request(
            f"{os.environ['URL']}/_calls/{export}",
            json.dumps(arguments).encode(),
            {"content-type": "application/json"},
        )
        with self.opener.open(request, timeout=60) as reply:
            return json.load(reply)


def signed_in(email):
    client = Client()
    client.call("account/sign_in", email=email, password=PASSWORD)
    return client


def invited(admin, log):
    admin.call("people/invite", name="Ann", email="ann@example.com", role="trainee")
    code = wait_for(lambda: re.search(r"/reset#([\w-]+)", log.read_text()))[1]
    Client().call("reset/set_password", code=code, password=PASSWORD)
    return signed_in("ann@example.com")


def entry(number, delay=0, shirt=9):
    minutes, seconds = divmod(number * 10 + delay, 60)
    return {"id": number, "event": {"at": f"{minutes}:{seconds:02}", "kind": "shot", "shirt": shirt}}


def opened(senior):
    terms = {"sport": "football", "from_minute": 0, "to_minute": 180, "tolerance": 3}
    match_id = senior.call("matches/create", details={"title": "Marathon", "terms": terms})
    senior.call("references/add", match_id=match_id, entries=[entry(n) for n in range(EVENT_COUNT)])
    senior.call("matches/open", seen=senior.call("matches/one", id=match_id))
    return match_id


def shaky_log():
    """Of every ten entries, one is too late and another has the wrong shirt."""
    return [
        entry(n, delay=5 if n % 10 == 0 else 3, shirt=4 if n % 10 == 1 else 9)
        for n in range(EVENT_COUNT)
    ]


def hand_in(trainee, match_id, entries):
    trainee.call("logs/start", match_id=match_id)
    trainee.call("logs/add", match_id=match_id, entries=entries)
    trainee.call("logs/hand_in", match_id=match_id, seen=entries)


def uphold_last_row(senior, match_id):
    """Upholds the one appeal of the last of the hardest events."""
    row = senior.call("standings/of_match", match_id=match_id)["events"][-1]
    which = {"event": row["event"], "copy_number": row["copy_number"]}
    [listed] = senior.call("standings/waiting_on", match_id=match_id, **which)
    assert (row["waiting"], listed["reason"]) == (1, LONGEST_TEXT)
    shown = {listed["trainee_id"]: listed["id"]}
    assert senior.call("appeals/uphold_all", match_id=match_id, shown=shown, reply=LONGEST_TEXT) == 1


def excuse_everything(trainee, senior, **log):
    """Appeals every line at once. One is upheld from its row, and then the rest all at once."""
    lines = [marked["line"] for marked in trainee.call("reports/one", **log)["lines"]]
    trainee.call("appeals/make", **log, lines=lines, reason=LONGEST_TEXT)
    uphold_last_row(senior, log["match_id"])
    appeals = senior.call("reports/one", **log)["appeals"]
    seen = [{"id": it["id"], "ruling_count": 0} for it in appeals if it["state"] == "waiting"]
    assert len(seen) == len(lines) - 1
    senior.call("appeals/rule", **log, seen=seen, verdict="uphold", reply=LONGEST_TEXT)


def main():
    with tempfile.TemporaryDirectory() as folder:
        with server(folder) as log:
            sam = signed_in("sam@example.com")
            ann = invited(sam, log)
            match_id = opened(sam)
            hand_in(ann, match_id, shaky_log())

        with server(folder):
            [standing] = sam.call("standings/of_match", match_id=match_id)["logs"]
            expected = {"correct": 800, "wrong_player": 100, "missed": 100, "extra": 100, "excused": 0}
            assert standing["tally"] == expected, standing
            report = ann.call("reports/one", match_id=match_id, trainee_id=standing["trainee_id"])
            assert len(report["lines"]) == 1100

            # Every entry is too late, which gives the most lines that a report can have.
            worst = {"match_id": opened(sam), "trainee_id": standing["trainee_id"]}
            hand_in(ann, worst["match_id"], [entry(n, delay=5) for n in range(EVENT_COUNT)])
            excuse_everything(ann, sam, **worst)

        with server(folder):
            [standing] = sam.call("standings/of_match", match_id=worst["match_id"])["logs"]
            assert standing["tally"] == dict.fromkeys(expected, 0) | {"excused": 2000}, standing
            appeals = ann.call("reports/one", **worst)["appeals"]
            words = [(appeal["reason"], appeal["ruling"]["reply"]) for appeal in appeals]
            assert words == [(LONGEST_TEXT, LONGEST_TEXT)] * 2000


if __name__ == "__main__":
    main()

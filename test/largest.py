#!/usr/bin/env python3
"""Runs the built server at its limits, over real sockets, and prints how long each request took."""
import json
import os
import socket
import subprocess
import time
from concurrent.futures import ThreadPoolExecutor

PORT = int(os.environ["PORT"])
TOKENS = {"sara": "sara-0123456789abcdef", "omid": "omid-0123456789abcdef"}
LABELS = 100_000
INTERVIEW_BYTES = 1 << 20


def start_server(data="data"):
    server = subprocess.Popen(
        [os.environ["PROGRAM"], "--listen", f"127.0.0.1:{PORT}", "--data", data],
        env={**os.environ, "TOKENS": ",".join(f"{name}:{token}" for name, token in TOKENS.items())},
        stdout=subprocess.PIPE,
    )
    assert server.stdout.readline().startswith(b"listening"), "the server didn't start"
    return server


class Client:
    def __init__(self, coder):
        self.stream = socket.create_connection(("127.0.0.1", PORT), timeout=120).makefile("rwb")
        assert self.send(f"login {TOKENS[coder]}") == {"coder": coder}

    def send(self, line):
        self.stream.write(line.encode() + b"\n")
        self.stream.flush()
        return json.loads(self.stream.readline())

    def ok(self, line):
        reply = self.send(line)
        assert "error" not in reply, (line[:80], reply)
        return reply

    def timed(self, line):
        began = time.monotonic()
        reply = self.ok(line)
        print(f"{time.monotonic() - began:6.2f} s  {line[:60]}", flush=True)
        return reply

    def is_too_large(self, line):
        return self.send(line).get("error") == "too_large"


def check_largest_interviews(sara):
    # Each byte of the first is escaped, and the last is a single character.
    texts = {
        "escaped": ("\x01" * INTERVIEW_BYTES, INTERVIEW_BYTES),
        "flags": ("🇮🇷" * (INTERVIEW_BYTES // 8), INTERVIEW_BYTES // 8),
        "marks": ("م" + "\u064e" * (INTERVIEW_BYTES // 2 - 1), 1),
    }
    for name, (text, length) in texts.items():
        assert sara.timed(f"interview {name} {json.dumps(text)}")["characters"] == length
        assert sara.timed(f"read {name} 0 {length}")["text"] == text

    def places(request):
        return [(item["start"], item["end"]) for item in sara.timed(request)["items"]]

    assert places("find flags " + "🇷🇮" * 125 + " limit 200") == [(at, at + 126) for at in range(200)]
    assert places("find marks " + "\u064e" * 500) == [(0, 1)]
    assert sara.is_too_large("interview over " + "a" * (INTERVIEW_BYTES + 1))

    # This fills the study to exactly 64 MiB.
    for number in range(61):
        sara.ok(f"interview i{number} " + json.dumps("مَ ab " * (INTERVIEW_BYTES // 8)))
    assert sara.is_too_large("interview over a")


def check_largest_searches(sara):
    words = 61 * INTERVIEW_BYTES // 8
    assert sara.timed("query word AB")["passages"] == words
    last = sara.timed(f"quotes from {words - 1}")
    assert [(item["interview"], item["text"]) for item in last["items"]] == [("i9", "ab")]
    assert sara.is_too_large("autocode trust")
    assert sara.timed("query word ab as paragraphs")["passages"] == 61
    assert sara.timed("query text " + json.dumps("\x01" * 1000))["characters"] == INTERVIEW_BYTES


def check_five_phrases(sara):
    for number in range(60):
        sara.ok(f"interview s{number} " + json.dumps("عل\u064a به مادرم اعتماد می\u200cکند. I don’t trust the Bank.\n" * 1000))

    # The ticket allows a second. The best of three tries leaves out a busy machine's pauses.
    def seconds():
        began = time.monotonic()
        reply = sara.timed("query word علی or text مادر or word می\u200cکند or word trust or word bank")
        assert reply["passages"] == 300_000
        return time.monotonic() - began

    assert min(seconds() for _ in range(3)) < 1


def check_largest_autocode(sara):
    sara.ok("theme t")
    sara.ok("interview big " + json.dumps("a " * LABELS + "b"))
    assert sara.ok("query word a or word b")["passages"] == LABELS + 1
    assert sara.is_too_large("autocode t")
    assert sara.ok("themes")["items"][0]["labels"] == 0
    sara.ok("query word a")
    assert sara.timed("autocode t") == {"added": LABELS, "already": 0, "first": 1, "last": LABELS}
    assert sara.timed("autocode t") == {"added": 0, "already": LABELS, "first": None, "last": None}
    assert sara.timed(f"unlabel 1 to {LABELS}") == {"labels_removed": LABELS}


def check_largest_default(sara):
    sara.ok("query word a")
    first = sara.ok("autocode t")["first"]
    sara.ok("draft split t into " + " ".join(f"part{number}" for number in range(10)))
    sara.ok("draft assign part0 " + " ".join(str(first + number) for number in range(997)))
    report = sara.timed("commit pooling" + " part0" * 996 + " otherwise part9")
    assert report == {"changed": LABELS, "awaiting_review": 0, "needs_decision": [], "defaulted": LABELS - 997}
    assert [item["labels"] for item in sara.ok("themes")["items"]] == [997] + [0] * 8 + [LABELS - 997]


def check_largest_late_change(sara, omid):
    """Omid's rename changes every label after Sara's draft has decided it."""
    parts = " ".join(f"part{number}" for number in range(10))
    for line in [f"draft merge {parts} into t", f"draft split t into {parts}", "commit"]:
        sara.ok(line)
    names = ["part0"] + [f"name{number}" for number in range(100)]
    for source, target in zip(names, names[1:]):
        sara.ok(f"draft merge {source} into {target}")
    first = sara.ok("labels limit 1")["items"][0]["label"]
    for start in range(first, first + LABELS, 500):
        sara.ok("draft assign name99 " + " ".join(str(start + number) for number in range(500)))
    for line in ["draft merge part9 into misc", "commit"]:
        omid.ok(line)
    report = sara.timed("commit otherwise misc")
    assert report == {"changed": LABELS, "awaiting_review": 0, "needs_decision": [], "defaulted": 0}
    assert sara.timed("agreement sara sara")["interviews"] == 0  # Every label was autocoded.


def check_longest_refused_query(sara):
    sara.ok("query word b")
    assert sara.send('query word "' + "a" * ((8 << 20) - 20))["error"] == "bad_request"
    assert sara.send("autocode misc")["error"] == "conflict"


def add_labels(count, workers=50):
    """Each coder labels every tenth character of one interview, Omid two characters later."""

    def work(worker):
        client = Client(["sara", "omid"][worker % 2])
        for number in range(worker, count, workers):
            start = number // 2 * 10 + number % 2 * 2
            client.ok(f"label i0 {start} {start + 4} trust")

    with ThreadPoolExecutor(workers) as pool:
        list(pool.map(work, range(workers)))


def check_reads(sara):
    assert sara.is_too_large("label i1 0 1 trust")
    assert sara.timed("themes")["items"][0]["characters"] == LABELS * 3
    assert sara.timed("agreement sara omid")["items"][0]["both"] == LABELS
    assert sara.timed("query trust" + " and trust" * 99)["passages"] == LABELS // 2

    starts, page = [], {"next": 0}
    while page["next"] is not None:
        page = sara.ok(f"quotes from {page['next']} limit 200")
        assert all(item["text"] == "مَ ab مَ" for item in page["items"])
        starts += [item["start"] for item in page["items"]]
    assert starts == list(range(0, LABELS * 5, 10))
    assert len(sara.timed(f"labels limit 200 context {INTERVIEW_BYTES}")["items"]) == 1


def split_before_labeling(omid):
    """A later label has 20 choices after three of these steps, and 21 after the fourth."""
    for source, prefix, parts in [("trust", "a", 10), ("a0", "b", 10), ("b0", "c", 2), ("c0", "d", 2)]:
        omid.ok(f"draft split {source} into " + " ".join(f"{prefix}{part}" for part in range(parts)))


def check_most_choices(omid):
    assert omid.is_too_large("draft review") and omid.is_too_large("commit")
    omid.ok("undo 4")
    assert len(omid.timed("draft review")["items"][0]["awaiting_review"]) == 20
    omid.ok("discard")


def check_draft(sara, omid):
    sara.timed("draft split trust into " + " ".join(f"part{number}" for number in range(10)))
    sara.timed("draft assign part0 " + " ".join(str(number) for number in range(1, 998)))
    assert len(sara.timed("compare sara omid")["draft"]["themes"]) == 10

    # Omid makes room for a label that the draft hasn't seen.
    items = omid.ok("labels from 50000 limit 200")["items"]
    omid.ok(f"unlabel {next(item['label'] for item in items if item['coder'] == 'omid')}")
    late = omid.ok("label i1 0 1 trust")["label"]
    report = sara.timed("commit")
    assert report == {"changed": LABELS, "awaiting_review": LABELS - 997, "needs_decision": [late]}

    mentions = " or ".join(f"part{number % 10} by omid" for number in range(100))
    assert sara.timed(f"query {mentions}" + " in i1" * 300)["awaiting_review"] == 1


def main():
    server = start_server()
    try:
        sara, omid = Client("sara"), Client("omid")
        check_largest_interviews(sara)
        sara.ok("theme trust")
        check_largest_searches(sara)
        split_before_labeling(omid)
        add_labels(LABELS)
        check_most_choices(omid)
        check_reads(sara)
        check_draft(sara, omid)
        counts = sara.timed("themes")

        server.kill()
        server.wait()
        server = start_server()
        assert Client("omid").ok("themes") == counts
        server.terminate()
        assert server.wait(30) == 0

        server = start_server("searched")
        sara = Client("sara")
        check_largest_autocode(sara)
        check_largest_default(sara)
        check_largest_late_change(sara, Client("omid"))
        check_longest_refused_query(sara)
        check_five_phrases(sara)
    finally:
        server.kill()


if __name__ == "__main__":
    main()

#!/usr/bin/env python3
# Runs README.md's examples in order against the built server, and checks that they give what it
# says. It runs in an empty folder, with the program's path in PROGRAM and a free port in PORT.
import json
import os
import pathlib
import re
import subprocess

readme = (pathlib.Path(__file__).resolve().parent.parent / "README.md").read_text()


def blocks(language):
    return re.findall(rf"^```{language}\n(.*?)^```", readme, re.MULTILINE | re.DOTALL)


# Curl prints one reply straight after another.
def replies_in(output):
    replies = []
    while output := output.lstrip():
        reply, end = json.JSONDecoder().raw_decode(output)
        replies.append(reply)
        output = output[end:]
    return replies


server = subprocess.Popen([os.environ["PROGRAM"]], stdout=subprocess.PIPE, stderr=subprocess.DEVNULL, text=True)
try:
    assert server.stdout.readline().startswith("ready"), "the server didn't start"
    commands = "".join(blocks("sh")).replace("127.0.0.1:8080", f"127.0.0.1:{os.environ['PORT']}")
    output = subprocess.run(["sh", "-e", "-c", commands], stdout=subprocess.PIPE, text=True, check=True, timeout=60).stdout
finally:
    server.kill()

record, warned, mended, closed, standings, debrief, merged = replies_in(output)
shown_record, shown_warnings = map(json.loads, blocks("json")[:2])

assert record.keys() == shown_record.keys()
infant, father = record["entries"][:2]
for entry, shown in zip([infant, father], shown_record["entries"]):
    assert entry.keys() == shown.keys() and entry["role"] == shown["role"]

[shown_warning] = shown_warnings["warnings"]
assert warned == {"warnings": [{**shown_warning, "entries": [infant["id"], father["id"]]}]}
assert mended == {"warnings": []}
assert closed["is_closed"]
assert standings == {"standings": [{"place": 1, "player": "ann", "points": 2}]}
assert debrief["points"] == 2
assert merged == {"people": {"john-1": []}, "households": {"first": {"husband": "john-1", "children": []}}}

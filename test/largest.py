#!/usr/bin/env python3
# Plays the largest study that the limits allow against the built server: 100 players, one of whom
# has a full tree. It runs in an empty folder, with the program's path in PROGRAM and a free port in
# PORT.
import http.client
import json
import os
import subprocess
import time

slowest = {}


def start():
    server = subprocess.Popen([os.environ["PROGRAM"]], stdout=subprocess.PIPE, stderr=subprocess.DEVNULL, text=True)
    assert server.stdout.readline().startswith("ready"), "the server didn't start"
    return server, http.client.HTTPConnection("127.0.0.1", int(os.environ["PORT"]), timeout=60)


def call(token, method, path, body=None, status=200):
    headers = {"Content-Type": "application/json"}
    if token:
        headers["Authorization"] = f"Bearer {token}"
    began = time.monotonic()
    connection.request(method, path, None if body is None else json.dumps(body), headers)
    answer = connection.getresponse()
    text = answer.read()
    route = f"{method} {'/'.join(path.split('/')[1:4:2])}"
    slowest[route] = max(slowest.get(route, 0), time.monotonic() - began)
    assert answer.status == status, (method, path, answer.status, text)
    return json.loads(text) if text else None


def sign_up(name):
    return call(None, "POST", "/join", {"name": name, "password": "a long password"})["token"]


def label(number):
    return str(number).zfill(40)


server, connection = start()
try:
    ann = sign_up("ann")
    terms = {"title": "é" * 80, "days": 90, "searches_per_day": 20}
    study = "/studies/" + call(ann, "POST", "/studies", terms, 201)["id"]
    for number in range(99):
        call(sign_up(f"player{number}"), "POST", f"{study}/players")
    call(sign_up("late"), "POST", f"{study}/players", status=409)

    volumes = [volume for volume in call(ann, "GET", f"{study}/catalog")["volumes"] if volume.pop("survives")]
    for volume in volumes[:20]:
        call(ann, "POST", f"{study}/searches", volume)
    entries = [entry["id"] for record in call(ann, "GET", f"{study}/records")["records"] for entry in record["entries"]]

    for number in range(3000):
        call(ann, "PUT", f"{study}/people/{label(number)}", {"entries": entries[number : number + 1]}, 204)
    assert call(ann, "PUT", f"{study}/people/extra", {"entries": []}, 409)["error"] == "tree_full"

    # One line of descent, 1,000 generations long.
    for number in range(1000):
        first = 2 * number
        household = {"husband": label(first), "wife": label(first + 1), "children": [label(first + 2)]}
        call(ann, "PUT", f"{study}/households/{label(number)}", household, 204)
    assert call(ann, "PUT", f"{study}/households/extra", {}, 409)["error"] == "tree_full"
    loop = {"husband": label(1998), "children": [label(0)]}
    assert call(ann, "PUT", f"{study}/households/{label(999)}", loop, 409)["error"] == "own_ancestor"

    # It's all really on the disk.
    tree, warnings = call(ann, "GET", f"{study}/tree"), call(ann, "GET", f"{study}/warnings")
    server.kill()
    server.wait()
    server, connection = start()
    assert call(ann, "GET", f"{study}/tree") == tree
    assert call(ann, "GET", f"{study}/warnings") == warnings

    call(ann, "POST", f"{study}/close")
    score = call(ann, "GET", f"{study}/score")
    standings = call(ann, "GET", f"{study}/standings")["standings"]
    assert len(standings) == 100
    assert [row["points"] for row in standings if row["player"] == "ann"] == [score["points"]]
    records = call(ann, "GET", f"{study}/family")["records"]
    assert score["missed"] and all(0 <= missed["record"] < len(records) for missed in score["missed"])

    server.terminate()
    assert server.wait(timeout=30) == 0, "the server didn't stop cleanly"
finally:
    server.kill()

for route, seconds in slowest.items():
    print(f"{seconds * 1000:6.0f} ms  {route}")

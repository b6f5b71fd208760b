#!/usr/bin/env python3
# Plays the largest study that the limits allow against the built server: 100 players, one of whom
# has a full tree. It runs in an empty folder, with the program's path in PROGRAM and a free port in
# PORT.
import collections
import http.client
import json
import os
import subprocess
import sys
import time

slowest = {}


def start():
    server = subprocess.Popen([os.environ["PROGRAM"]], stdout=subprocess.PIPE, stderr=subprocess.DEVNULL, text=True)
    assert server.stdout.readline().startswith("ready"), "the server didn't start"
    return server, http.client.HTTPConnection("127.0.0.1", int(os.environ["PORT"]), timeout=60)


def call(token, method, path, body=None, status=200):
    headers = {"Content-Type": "application/json"}
    if token:
        headers["Authorization"] = f"Bearer {token}"
    began = time.monotonic()
    connection.request(method, path, None if body is None else json.dumps(body), headers)
    answer = connection.getresponse()
    text = answer.read()
    route = f"{method} {'/'.join(path.split('?')[0].split('/')[1:4:2])}"
    slowest[route] = max(slowest.get(route, 0), time.monotonic() - began)
    assert answer.status == status, (method, path, answer.status, text)
    return json.loads(text) if text else None


def sign_up(name):
    return call(None, "POST", "/join", {"name": name, "password": "a long password"})["token"]


def label(number):
    return str(number).zfill(40)


# Draws these households, each a husband, a wife and children by number, and then deletes them.
# Returns how many people each warning named.
def clash_sizes(player, households):
    for number, (husband, wife, children) in enumerate(households):
        household = {"husband": label(husband), "wife": label(wife), "children": [label(child) for child in children]}
        call(player, "PUT", f"{study}/households/{label(number)}", household, 204)
    warnings = call(player, "GET", f"{study}/warnings")["warnings"]
    assert all(warning["kind"] == "dates_cannot_fit" for warning in warnings)
    for number in range(len(households)):
        call(player, "DELETE", f"{study}/households/{label(number)}", status=204)
    return [len(warning["people"]) for warning in warnings]


# Fills a second tree with clashes. That takes up to a minute, so only slow/clashes.sh asks for it.
def draw_clashes(bo):
    for number in range(3000):
        call(bo, "PUT", f"{study}/people/{label(number)}", {"entries": []}, 204)

    # 250 women, each the mother of her own great-great-grandchild.
    households = []
    for first in range(0, 3000, 12):
        households += [(first + at + 5, first + at, [first + at + 1]) for at in range(3)]
        households.append((first + 3, first, [first + 4, first + 8, first + 9, first + 10, first + 11]))
    assert clash_sizes(bo, households) == [5] * 250

    # The slowest tree that's known has one clash that needs 998 people, with many ways through it.
    # It goes down 866 generations, and 133 marriages of 91 years apart can't quite lead back up.
    line = [(at, at + 1, [at + 2, 1000 + 2 * at, 1001 + 2 * at]) for at in range(865)]
    spouses = [866, *range(2800, 2932), 0]
    marriages = [(husband, wife, []) for husband, wife in zip(spouses, spouses[1:])]
    assert clash_sizes(bo, (line + marriages)[::-1]) == [998]


server, connection = start()
try:
    ann = sign_up("ann")
    terms = {"title": "é" * 80, "days": 90, "searches_per_day": 20}
    study = "/studies/" + call(ann, "POST", "/studies", terms, 201)["id"]
    others = [sign_up(f"player{number}") for number in range(99)]
    for player in others:
        call(player, "POST", f"{study}/players")
    call(sign_up("late"), "POST", f"{study}/players", status=409)

    volumes = [volume for volume in call(ann, "GET", f"{study}/catalog")["volumes"] if volume.pop("survives")]
    for volume in volumes[:20]:
        call(ann, "POST", f"{study}/searches", volume)
    entries = [entry["id"] for record in call(ann, "GET", f"{study}/records")["records"] for entry in record["entries"]]

    for number in range(3000):
        call(ann, "PUT", f"{study}/people/{label(number)}", {"entries": entries[number : number + 1]}, 204)
    assert call(ann, "PUT", f"{study}/people/extra", {"entries": []}, 409)["error"] == "tree_full"

    # One line of descent, 1,000 generations long.
    for number in range(1000):
        first = 2 * number
        household = {"husband": label(first), "wife": label(first + 1), "children": [label(first + 2)]}
        call(ann, "PUT", f"{study}/households/{label(number)}", household, 204)
    assert call(ann, "PUT", f"{study}/households/extra", {}, 409)["error"] == "tree_full"
    loop = {"husband": label(1998), "children": [label(0)]}
    assert call(ann, "PUT", f"{study}/households/{label(999)}", loop, 409)["error"] == "own_ancestor"

    # The ends of that line can't be merged, but a man in it and a stranger can.
    ends = {"duplicate": label(2000)}
    assert call(ann, "POST", f"{study}/people/{label(0)}/merge", ends, 409)["error"] == "own_ancestor"
    call(ann, "POST", f"{study}/people/{label(2999)}/merge", {"duplicate": label(2)}, 204)
    merged = call(ann, "GET", f"{study}/tree")
    assert merged["people"][label(2999)] == entries[2:3]
    assert merged["households"][label(0)]["children"] == [label(2999)]
    assert merged["households"][label(1)]["husband"] == label(2999)
    assert slowest["POST studies/people"] < 1
    call(ann, "PUT", f"{study}/people/{label(2)}", {"entries": []}, 204)

    if "--clashes" in sys.argv:
        draw_clashes(others[0])

    # Everyone shares, and the rest have spent a day's searches and muddled all that they found.
    for number, player in enumerate(others[1:]):
        found = []
        for volume in volumes[number % 50 :: 4][:20]:
            records = call(player, "POST", f"{study}/searches", volume)["records"]
            found += [entry["id"] for record in records for entry in record["entries"]]
        for part in range(5):
            call(player, "PUT", f"{study}/people/{label(part)}", {"entries": found[part::5]}, 204)
    for player in [ann, *others]:
        call(player, "PUT", f"{study}/sharing", status=204)

    # It's all really on the disk.
    tree, warnings = call(ann, "GET", f"{study}/tree"), call(ann, "GET", f"{study}/warnings")
    server.kill()
    server.wait()
    server, connection = start()
    assert call(ann, "GET", f"{study}/tree") == tree
    assert call(ann, "GET", f"{study}/warnings") == warnings

    call(ann, "POST", f"{study}/close")
    score = call(ann, "GET", f"{study}/score")
    standings = call(ann, "GET", f"{study}/standings")["standings"]
    assert len(standings) == 100
    assert [row["points"] for row in standings if row["player"] == "ann"] == [score["points"]]
    records = call(ann, "GET", f"{study}/family")["records"]
    assert score["missed"] and all(0 <= missed["record"] < len(records) for missed in score["missed"])

    taught, costs = call(ann, "GET", f"{study}/class"), collections.Counter()
    assert [row["player"] for row in taught["players"]] == [row["player"] for row in standings]
    for row, standing in zip(taught["players"], standings):
        told = call(ann, "GET", f"{study}/debrief?player={row['player']}")
        assert row["points"] == told["points"] == standing["points"] and row["within_reach"] == told["within_reach"]
        links = len(told["inferred_links"]) - len(told["missed_links"]) - len(told["false_links"])
        assert told["within_reach"] + 2 * links - sum(it["cost"] for it in told["people"]) == told["points"]
        costs.update({it["person"]: it["cost"] for it in told["people"]})
    hardest = sorted(costs.items(), key=lambda it: (-it[1], it[0]))[:10]
    assert [(it["person"], it["cost"]) for it in taught["hardest"]] == hardest
    assert call(ann, "GET", f"{study}/debrief")["points"] == score["points"]
    for route in ["GET studies/warnings", "GET studies/class", "GET studies/debrief", "PUT studies/sharing"]:
        assert slowest[route] < 1, route

    server.terminate()
    assert server.wait(timeout=30) == 0, "the server didn't stop cleanly"
finally:
    server.kill()

for route, seconds in slowest.items():
    print(f"{seconds * 1000:6.0f} ms  {route}")

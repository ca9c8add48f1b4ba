#!/usr/bin/env python3
"""Runs a round for a large office on the built server, and checks it by a search of its own."""
import datetime, http.client, json, math, os, pathlib, random, re, subprocess, tempfile, time
from concurrent.futures import ThreadPoolExecutor

SIZE, TEAM_SIZE = 251, 10
PASSWORD = "a-long-password"


class Person:
    cookie = ""

    def call(self, export, **arguments):
        connection = http.client.HTTPConnection("127.0.0.1", int(os.environ["PORT"]), timeout=60)
        headers = {"content-type": "application/json", "cookie": self.cookie}
        connection.request("POST", f"/_calls/{export}", json.dumps(arguments), headers)
        reply = connection.getresponse()
        body = reply.read()
        connection.close()
        assert reply.status == 200, (export, reply.status, body)
        if reply.getheader("set-cookie") and not self.cookie:
            self.id = reply.getheader("stet-signed-in")
            self.cookie = reply.getheader("set-cookie").split(";")[0]
        return json.loads(body)


def wait_for(log, pattern):
    for _ in range(1200):
        if found := re.search(pattern, log.read_text(), re.DOTALL):
            return found
        time.sleep(0.05)
    raise AssertionError(f"the log never had {pattern}:\n{log.read_text()[-1500:]}")


def join(log, number):
    person = Person()
    details = dict(name=f"P{number}", email=f"p{number}@example.com", password=PASSWORD)
    person.call("account/join", **details)
    code = wait_for(log, rf"p{number}@example\.com.*?mail: +(\w+-\w+-\w+)")[1]
    person.call("account/join", code=code, **details)
    return person


def tick_colleagues(people):
    """Makes close teams, most of which are linked in a line. Returns who knows whom."""
    chance, ticks = random.Random(1), set()
    for a in range(SIZE):
        ticks |= {(a, b) for b in range(SIZE) if a // TEAM_SIZE == b // TEAM_SIZE and chance.random() < 0.7}
        ticks.add((a, chance.randrange(SIZE)))
    for a in range(TEAM_SIZE, SIZE * 3 // 4, TEAM_SIZE):
        ticks |= {(a, a - 1), (a - 1, a)}

    known = {person.id: set() for person in people}
    for a, b in ticks - {(a, a) for a in range(SIZE)}:
        people[a].call("colleagues/set_known", colleague_id=people[b].id, is_known=True)
        if (b, a) in ticks:
            known[people[a].id].add(people[b].id)
    return known


def steps_from(known, start):
    steps, queue = {start: 0}, [start]
    for person in queue:
        for other in known[person] - steps.keys():
            steps[other] = steps[person] + 1
            queue.append(other)
    return steps


def check_pairs(known, ids, lunches):
    steps, waiting = {id: steps_from(known, id) for id in ids}, set(ids)
    assert sorted(guest["id"] for lunch in lunches for guest in lunch["guests"]) == sorted(ids)
    for lunch in lunches:
        first, second = (guest["id"] for guest in lunch["guests"][:2])
        longest = max(steps[a].get(b, math.inf) for a in waiting for b in waiting)
        assert steps[first].get(second, math.inf) == longest, lunch
        assert lunch.get("steps") == steps[first].get(second), lunch
        waiting -= {first, second}


def seats_of(preview):
    return [[guest["id"] for guest in lunch["guests"]] for lunch in preview["lunches"]]


def swap(admin, known, preview):
    """Swaps two people whose new pairs have no chain either, and returns the new preview."""
    first, *others = seats = seats_of(preview)
    reached = steps_from(known, first[0]).keys(), steps_from(known, first[1]).keys()
    other = next(ids for ids in others if ids[1] not in reached[0] and ids[0] not in reached[1])
    started = time.monotonic()
    admin.call("previews/swap", seen=preview["proposal"], one_id=first[1], other_id=other[1])
    print(f"Swapped two people in {time.monotonic() - started:.2f} s.")
    first[1], other[1] = other[1], first[1]
    swapped = admin.call("previews/current")
    assert seats_of(swapped) == seats
    return swapped


def reseat(admin, round_id):
    started = time.monotonic()
    admin.call("reseatings/make", id=round_id)
    preview = admin.call("reseatings/current", id=round_id)
    admin.call("reseatings/publish", seen=preview["proposal"])
    print(f"Reseated at {len(preview['lunches'])} table(s) in {time.monotonic() - started:.2f} s.")
    return preview["lunches"]


def break_up(admin, people, known, round_id, pairs):
    """Strands one guest, then one from each other pair, and then calls the round off."""
    (leaver, alone), *pairs = pairs
    people[leaver].call("drop_outs/drop_self", round_id=round_id)
    steps = steps_from(known, alone)
    hosts = max(pairs, key=lambda pair: min(steps.get(id, math.inf) for id in pair))
    assert [guest["id"] for guest in reseat(admin, round_id)[0]["guests"]] == hosts + [alone]

    pairs.remove(hosts)
    for leaver, _ in pairs:
        admin.call("drop_outs/drop_guest", round_id=round_id, guest_id=leaver)
    check_pairs(known, [alone for _, alone in pairs], reseat(admin, round_id))
    summary = admin.call("results/history")[0]
    assert (summary["broken_up"], summary["waiting"]) == (len(pairs) + 1, len(pairs) // 2 + 1)

    admin.call("drop_outs/call_off", round_id=round_id)
    assert all(people[id].call("lunches/mine")[0]["seat"] == "called_off" for id in known)


def run_round(log):
    admin = Person()
    admin.call("account/sign_in", email="admin@example.com", password=PASSWORD)
    with ThreadPoolExecutor(2) as pool:
        people = list(pool.map(lambda number: join(log, number), range(SIZE)))
    known = tick_colleagues(people)

    day = datetime.date.today() + datetime.timedelta(days=3)
    admin.call("planning/open", zone_name="UTC", plan={"day": str(day), "meeting_point": "Noon"})
    notice = admin.call("sign_ups/next_round")["notice"]
    with ThreadPoolExecutor(8) as pool:
        list(pool.map(lambda person: person.call("sign_ups/sign_up", seen=notice), people))

    started = time.monotonic()
    admin.call("previews/make", id=notice["id"])
    preview = admin.call("previews/current")
    print(f"Previewed {SIZE} people in {time.monotonic() - started:.2f} s.")
    check_pairs(known, known.keys(), preview["lunches"])
    preview = swap(admin, known, preview)
    admin.call("previews/publish", seen=preview["proposal"])
    check_pairs(known, known.keys(), preview["lunches"])
    assert all(len(person.call("lunches/mine")) == 1 for person in people)

    addresses = {person.id: f"p{number}@example.com" for number, person in enumerate(people)}
    assert {other["id"]: other["email"] for other in admin.call("colleagues/list")} == addresses
    leaver, *others = next(lunch["guests"] for lunch in preview["lunches"] if len(lunch["guests"]) == 3)
    admin.call("people/set_disabled", id=leaver["id"], is_disabled=True)
    for other in others:
        wait_for(log, rf"{leaver['name']} has left the office\. {other['name']} is still coming")

    known = {id: friends - {leaver["id"]} for id, friends in known.items() if id != leaver["id"]}
    pairs = [[guest["id"] for guest in lunch["guests"] if guest != leaver] for lunch in preview["lunches"]]
    break_up(admin, {person.id: person for person in people}, known, notice["id"], pairs)


def serve(run):
    """Starts the built server, and calls `run` with its log."""
    settings = dict(SMTP="log", ADMIN_EMAIL="admin@example.com", ADMIN_PASSWORD=PASSWORD)
    with tempfile.TemporaryDirectory() as folder:
        log = pathlib.Path(folder, "log")
        with log.open("w") as output:
            program, env = os.path.abspath(os.environ["PROGRAM"]), os.environ | settings
            server = subprocess.Popen(program, cwd=folder, env=env, stdout=output, stderr=output)
        try:
            wait_for(log, r"ready \d+")
            run(log)
        finally:
            server.kill()
            server.wait()


if __name__ == "__main__":
    serve(run_round)

#!/usr/bin/env python3
"""Times the map of 1,000 employees and the admin in Chromium, on a wide screen and on a phone.

    stet build && PROGRAM=tmp/main PORT=8090 slow/large_map.py
"""
import itertools, json, math, os, pathlib, subprocess, sys, time

sys.path.insert(0, str(pathlib.Path(__file__).parent.parent / "test"))
from large_office import PASSWORD, Person, join, serve, wait_for

SIZE, WIDE, PHONE = 1000, 1280, 360


class Tab:
    """Drives Chromium through its debugging pipe. It ends by itself once that's closed."""

    def __init__(self, folder, person):
        command = 'exec "${CHROME_PATH:-chromium}" "$@" 3<&0 4>&1 >/dev/null 2>&1'
        flags = ["--headless", "--no-sandbox", "--remote-debugging-pipe", f"--user-data-dir={folder}"]
        self.browser = subprocess.Popen(["sh", "-c", command, "sh", *flags], stdin=subprocess.PIPE, stdout=subprocess.PIPE)
        self.ids, self.session, self.site = itertools.count(1), {}, f"http://127.0.0.1:{os.environ['PORT']}"
        target = self.send("Target.createTarget", url="about:blank")
        self.session = self.send("Target.attachToTarget", flatten=True, **target)
        name, value = person.cookie.split("=", 1)
        self.send("Network.setCookie", name=name, value=value, url=self.site, secure=name.startswith("__"))

    def send(self, method, **params):
        id = next(self.ids)
        self.browser.stdin.write(json.dumps(dict(id=id, method=method, params=params, **self.session)).encode() + b"\0")
        self.browser.stdin.flush()
        while True:
            reply = json.loads(b"".join(itertools.takewhile(lambda byte: byte not in b"\0", iter(lambda: self.browser.stdout.read(1), None))))
            if reply.get("id") == id:
                return reply["result"]

    def value(self, script):
        return self.send("Runtime.evaluate", expression=script, awaitPromise=True, returnByValue=True)["result"].get("value")

    def wait_for(self, selector, count):
        """Returns once that many elements have been painted."""
        deadline = time.monotonic() + 120
        while self.value(f"document.querySelectorAll('{selector}').length") != count:
            assert time.monotonic() < deadline, f"there were never {count} of {selector}"
            time.sleep(0.02)
        self.value("new Promise(done => requestAnimationFrame(() => setTimeout(done)))")

    def time_opening(self, width, dots):
        self.send("Page.navigate", url="about:blank")
        self.wait_for(".dot", 0)
        self.send("Emulation.setDeviceMetricsOverride", width=width, height=800, deviceScaleFactor=1, mobile=False)
        started = time.monotonic()
        self.send("Page.navigate", url=f"{self.site}/map")
        self.wait_for(".dot", dots)
        return time.monotonic() - started

    def time_redrawing(self, selector, count):
        """Returns the longest that the tab was frozen, since news of a change takes time to come."""
        self.value("window.freezes = [0]; new PerformanceObserver(it => freezes.push(...it.getEntries().map(task => task.duration))).observe({type: 'longtask'})")
        self.wait_for(selector, count)
        time.sleep(0.2)
        return self.value("Math.max(...freezes)") / 1000

    def check_room(self):
        spots = self.value("[...document.querySelectorAll('.dot')].map(it => it.getAttribute('transform').match(/-?\\d+/g).map(Number))")
        assert all(math.dist(a, b) > 50 for a, b in itertools.combinations(spots, 2))

    def close(self):
        self.browser.stdin.close()
        self.browser.wait()


def invite(log, admin, number):
    """One machine can only ask for 600 codes an hour, so most people don't join by themselves."""
    person, email = Person(), f"p{number}@example.com"
    admin.call("people/invite", name=f"P{number}", email=email, role="employee")
    code = wait_for(log, rf'"p{number}@example\.com": "You.re invited".*?/reset#(\w+)"')[1]
    person.call("reset/set_password", code=code, password=PASSWORD)
    person.call("account/sign_in", email=email, password=PASSWORD)
    return person


def acquaint(team):
    for one, other in itertools.permutations(team, 2):
        one.call("colleagues/set_known", colleague_id=other.id, is_known=True)


def time_map(log):
    admin = Person()
    admin.call("account/sign_in", email="admin@example.com", password=PASSWORD)
    people = [invite(log, admin, number) for number in range(SIZE)]

    tab, slow = Tab(log.parent / "browser", admin), []
    try:
        for in_teams in [0, 200, SIZE]:
            for first in range(0, in_teams, 5):
                acquaint(people[first:first + 5])
            phone = tab.time_opening(PHONE, len(people) + 1)
            times = {"opens": tab.time_opening(WIDE, len(people) + 1)}
            tab.check_room()

            people.append(join(log, len(people)))
            times["shows a joiner"] = tab.time_redrawing(".dot", len(people) + 1)
            ties = tab.value("document.querySelectorAll('.tie').length")
            acquaint([admin, people[-1]])
            times["shows a link"] = tab.time_redrawing(".tie", ties + 1)

            report = ", ".join(f"{what} in {seconds:.1f} s" for what, seconds in times.items())
            print(f"With {in_teams} in teams, a phone opens in {phone:.1f} s. A wide screen {report}.", flush=True)
            slow += [(in_teams, what) for what, seconds in times.items() if seconds > 1.5 * phone]
    finally:
        tab.close()
    assert not slow, f"these took much longer than opening on a phone: {slow}"


if __name__ == "__main__":
    serve(time_map)

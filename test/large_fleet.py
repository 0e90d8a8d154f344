#!/usr/bin/env python3
# Fills the built server with years of a large fleet's log, and checks what it then says.
# The last buoy goes back to an older value, and all the others end up confirmed. A factory default
# then shows a return on every buoy. It also checks that a log full of sends isn't much slower to
# read than a quiet one, and that thousands of returns can be marked at once, and weighed against as
# many restarts as there were contacts.
import json, os, subprocess, time, timeit, urllib.error, urllib.request, uuid
from concurrent.futures import ThreadPoolExecutor

BUOYS, SETTINGS, REPORTS, CONTACTS = 60, 12, 150, 1000
URL = os.environ["URL"]
ADMIN = {"email": "admin@example.com", "password": "a-long-password"}
opener = urllib.request.build_opener(urllib.request.HTTPCookieProcessor())
meanings = {}  # by the settings' ids


def call(name, **arguments):
    headers = {"Content-Type": "application/json", "Origin": URL, "Idempotency-Key": str(uuid.uuid4())}
    request = urllib.request.Request(f"{URL}/_calls/{name}", json.dumps(arguments).encode(), headers)
    try:
        return json.loads(opener.open(request, timeout=60).read() or "null")
    except urllib.error.HTTPError as refusal:
        raise SystemExit(f"{name}: {refusal.code} {refusal.read()}")


def timed(name, **arguments):
    start = time.monotonic()
    result = call(name, **arguments)
    print(f"{name} took {(time.monotonic() - start) * 1000:.0f} ms")
    return result


def wait_for_server():
    for _ in range(300):
        try:
            return urllib.request.urlopen(f"{URL}/healthz")
        except OSError:
            time.sleep(0.1)
    raise SystemExit("The server didn't start.")


def record(direction, buoy, settings, value):
    rows = [{"setting_id": setting, "value": value} for setting in settings]
    call(f"records/{direction}", buoy_id=buoy, typed_for=meanings, recording={"rows": rows})


def report(buoy, settings, value):
    record("report", buoy, settings, value)


def fill_log(buoy, settings):
    for number in range(REPORTS):
        report(buoy, settings, "30" if number < REPORTS / 2 else "10")


def check_large_fleet():
    call("account/sign_in", **ADMIN)
    settings = [call("catalog/add", details={"name": f"S{i}", "code": f"s{i}"}) for i in range(SETTINGS)]
    meanings.update({it["info"]["id"]: it["info"]["meaning"] for it in call("catalog/list")})
    buoys = [call("buoys/add", details={"name": f"B{i:03}", "location": ""}) for i in range(BUOYS)]
    for setting in settings:
        targets = [{"buoy_id": buoy, "was": None} for buoy in buoys]
        call("rollout/want_on_each", setting_id=setting, targets=targets, typed_for=meanings, value="10", reason="")
    with ThreadPoolExecutor(8) as pool:
        list(pool.map(lambda buoy: fill_log(buoy, settings), buoys))
    report(buoys[-1], settings[:2], "30")

    fleet = timed("fleet/overview")["active"]
    assert [buoy["condition"] for buoy in fleet] == ["confirmed"] * (BUOYS - 1) + ["gone_back"]
    assert len(timed("contact/list", buoy_id=buoys[-1], number=fleet[-1]["list_number"])["lines"]) == SETTINGS
    assert len(timed("history/of_buoy", buoy_id=buoys[-1], count=1000)["events"]) == SETTINGS + REPORTS + 1
    rows = timed("rollout/of_setting", setting_id=settings[-1])["rows"]
    assert [row["standing"]["status"] for row in rows] == ["confirmed"] * (BUOYS - 1) + ["unknown_since_restart"]
    check_defaults(settings, buoys)
    check_ticking(buoys[-1], fleet[-1]["list_number"])
    return settings


def check_ticking(buoy, number):
    lines = [line["listed"] for line in timed("contact/find", buoy_id=buoy, number=number)["lines"]]
    ticks = [{"setting_id": it["setting"]["id"], "value": it["wanted"]["value"], "unit": ""} for it in lines]
    timed("contact/record_sent", buoy_id=buoy, number=number, ticks=ticks, when="now", note="")
    todos = [line["todo"] for line in call("contact/list", buoy_id=buoy, number=number)["lines"]]
    assert todos == ["ask_for_report"] * SETTINGS


def set_default(setting, value):
    was = next(it["details"] for it in call("catalog/list") if it["info"]["id"] == setting)
    call("catalog/change", id=setting, details={"was": was, "now": was | {"factory_default": value}})


def count_lines(buoy, number):
    return len(timed("contact/list", buoy_id=buoy, number=number)["lines"])


# Every buoy went from 30 to 10 with no send, which is a return once 10 is the default.
def check_defaults(settings, buoys):
    report(buoys[0], settings[:1], "45")
    printed = call("contact/latest", buoy_id=buoys[0])
    for value in ["45", "60"] * 100 + ["45"]:
        set_default(settings[0], value)
    for setting in settings[1:]:
        set_default(setting, "10")

    fleet = timed("fleet/overview")["active"]
    assert [len(buoy["alerts"]) for buoy in fleet] == [SETTINGS] + [SETTINGS - 1] * (BUOYS - 2) + [SETTINGS]
    assert count_lines(buoys[0], printed) == 1 and count_lines(buoys[0], fleet[0]["list_number"]) == SETTINGS
    assert timed("rollout/of_setting", setting_id=settings[0])["setting"]["factory_default"] == "45"
    for setting in settings:
        set_default(setting, "")
    assert [buoy["alerts"] for buoy in timed("fleet/overview")["active"]] == [buoy["alerts"] for buoy in fleet]


def best_time(name, **arguments):
    return min(timeit.repeat(lambda: call(name, **arguments), number=1, repeat=7))


# Each contact is a send and a report. Comparing two logs of one size leaves out the machine's speed.
def check_busy_logs(settings):
    stories = {"quiet": lambda contact: ("10", "10")}
    stories["seasonal"] = lambda contact: (["30", "10"][contact // 180 % 2],) * 2
    stories["weekly"] = lambda contact: (["30", "10"][contact // 7 % 2],) * 2
    stories["ignored"] = lambda contact: ("30" if contact < 990 else "10", "10" if contact < 999 else "30")
    stories["restarting"] = lambda contact: ("10", ["10", "30"][contact % 2])
    stories["changed back"] = lambda contact: ("30" if 500 <= contact < 510 else "10",) * 2
    stories["drifting"] = lambda contact: ("10", str(100 + contact))
    stories["tuned"] = lambda contact: (str(100 + contact),) * 2

    def fill(name):
        buoy = call("buoys/add", details={"name": name, "location": ""})
        for contact in range(CONTACTS):
            for direction, value in zip(["send", "report"], stories[name](contact)):
                record(direction, buoy, settings, value)
        return buoy

    with ThreadPoolExecutor(8) as pool:
        buoys = dict(zip(stories, pool.map(fill, stories)))
    times = {name: best_time("standing/of_buoy", buoy_id=buoy) for name, buoy in buoys.items()}
    print({name: f"{took * 1000:.0f} ms" for name, took in times.items()})
    assert max(times.values()) < 8 * times["quiet"]
    check_marking(buoys["restarting"])
    check_restarts(buoys["restarting"])


# Each 30 but the first is a return, and one marking with the longest finding ends them all.
def check_marking(buoy):
    alerts = timed("alerts/of_buoy", buoy_id=buoy)
    assert [len(alert["warning"]["numbers"]) for alert in alerts] == [CONTACTS // 2 - 1] * SETTINGS
    timed("alerts/review", buoy_id=buoy, seen=alerts, finding="🌊" * 500)
    assert timed("alerts/of_buoy", buoy_id=buoy) == []


# They're recorded within a minute or so of all the returns, which is the hardest case to search.
def check_restarts(buoy):
    for _ in range(CONTACTS):
        call("records/restart", buoy_id=buoy, when="now", note="🌊" * 500)
    standings = timed("standing/of_buoy", buoy_id=buoy)
    events = timed("history/of_buoy", buoy_id=buoy, count=CONTACTS)["events"]
    assert [event["kind"] for event in events] == ["restart"] * CONTACTS
    assert {standing["newest_restart"]["at"] for standing in standings} == {events[0]["happened_at"]}
    timed("records/strike_restart", buoy_id=buoy, number=events[0]["number"], reason="🌊" * 500)
    assert timed("contact/list", buoy_id=buoy, number=events[0]["number"])["dated"] == events[0]["recorded_at"]


admin = {"ADMIN_EMAIL": ADMIN["email"], "ADMIN_PASSWORD": ADMIN["password"]}
server = subprocess.Popen(os.environ["PROGRAM"], env=os.environ | admin, stderr=subprocess.DEVNULL)
try:
    wait_for_server()
    check_busy_logs(check_large_fleet())
finally:
    server.terminate()
    server.wait()

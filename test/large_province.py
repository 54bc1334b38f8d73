#!/usr/bin/env python3
"""Runs the built server with very large provinces."""
import json
import os
import subprocess
import time
import urllib.error
import urllib.request
from concurrent.futures import ThreadPoolExecutor
from datetime import date, timedelta

TOWNS, SITES, RACERS, OPERATORS = 50, 500, 40, 7
PLENTIFUL = """excavator loader bulldozer grader dump_truck boom_truck mixer chainsaw water_pump
    generator foreman driver lineman carpenter mason plumber welder laborer""".split()

URL = os.environ["URL"].rstrip("/")
browser = urllib.request.build_opener(urllib.request.ProxyHandler({}))
headers = {"content-type": "application/json", "origin": URL}


def call(path, **arguments):
    body = json.dumps(arguments, separators=(",", ":")).encode()
    request = urllib.request.Request(f"{URL}/_calls/{path}", body, headers)
    with browser.open(request, timeout=30) as reply:
        if cookies := reply.headers.get_all("set-cookie"):
            headers["cookie"] = "; ".join(cookie.split(";")[0] for cookie in cookies)
        return json.loads(reply.read() or "null")


def wait_for_server():
    for _ in range(300):
        try:
            return browser.open(f"{URL}/healthz").close()
        except OSError:
            time.sleep(0.1)
    raise TimeoutError("the server didn't start")


def add_town(number, first, last, count=999):
    town_id = call("towns/add", name=f"Town {number}")
    for kind in PLENTIFUL:
        call("offers/add", town_id=town_id, kind=kind, count=count, first=first, last=last)
    return town_id


def post_site(number, town_id, needs, **more):
    details = dict(name=f"Site {number}", town_id=town_id, needs=needs, crew_days=999,
                   crews_a_day=20, meeting_place="Plaza", meeting_time="07:00", **more)
    return call("sites/post", details=details)


def is_accepted(site_id, day, town_id, needs):
    try:
        call("crews/accept", seen=dict(site_id=site_id, date=day, needs=needs, number=1),
             parts=[dict(need, town_id=town_id) for need in needs])
        return True
    except urllib.error.HTTPError as refusal:
        reason = refusal.read().decode()
        assert "no longer has 1 operator free" in reason, reason
        return False


def timed_call(path, **arguments):
    started = time.monotonic()
    reply = call(path, **arguments)
    print(f"{path} took {time.monotonic() - started:.2f} s")
    return reply


def quick_call(path, **arguments):
    """The best of a few tries has to come within a second, since other tests share the machine."""
    for _ in range(5):
        started = time.monotonic()
        reply = timed_call(path, **arguments)
        if time.monotonic() - started < 1:
            return reply
    raise TimeoutError(f"{path} took over a second")


def check_race(pool, today):
    """Forty calls race for seven operators."""
    day, last = str(today + timedelta(1)), str(today + timedelta(60))
    towns = list(pool.map(lambda number: add_town(number, day, last), range(TOWNS)))
    call("offers/add", town_id=towns[0], kind="operator", count=OPERATORS, first=day, last=last)
    needs = [dict(kind=kind, count=1) for kind in PLENTIFUL + ["operator"]]
    sites = list(pool.map(lambda number: post_site(number, towns[0], needs), range(SITES)))

    winners = sum(pool.map(lambda site: is_accepted(site, day, towns[0], needs), sites[:RACERS]))
    assert winners == OPERATORS, winners

    board = timed_call("board/day", date=day)
    assert {supply["committed"] for supply in board["supply"]} == {OPERATORS}
    assert board["pieces"][0]["missing"] == [dict(kind="operator", count=999)]
    assert len(timed_call("board/most_wanted")) == 7


def check_different_gaps(pool, today):
    """No site's gap would complete another's crew, so each is compared with all before it."""
    def needs_of(number):
        counts = dict.fromkeys(PLENTIFUL + ["operator"], 1)
        counts.update(welder=number + 1, laborer=SITES - number)
        return [dict(kind=kind, count=count) for kind, count in counts.items()]

    town_id = call("towns/add", name="Town")
    list(pool.map(lambda number: post_site(number, town_id, needs_of(number)), range(SITES)))
    pieces = timed_call("board/day")["pieces"]
    assert len(pieces) == SITES
    assert len(timed_call("board/most_wanted")) == 7

    for need in pieces[-1]["missing"]:
        call("offers/add", town_id=town_id, first=str(today), last=str(today), **need)
    ready = {site["site_id"]: site["crews"]["ready"]
             for site in call("board/day")["sites"] if site["crews"]["ready"]}
    assert ready == {pieces[-1]["helps"][0]["site_id"]: 1}, ready


def check_every_date(pool, today):
    """Every site has 20 ready crews a day, of 19 kinds, until its work ends on the last date."""
    first, last = today + timedelta(11), today + timedelta(60)
    towns = list(pool.map(lambda number: add_town(number, str(first), str(last)), range(TOWNS)))
    for town_id in towns:
        call("offers/add", town_id=town_id, kind="operator", count=999, first=str(first), last=str(last))
    needs = [dict(kind=kind, count=1) for kind in PLENTIFUL + ["operator"]]
    sites = list(pool.map(lambda number: post_site(number, towns[0], needs), range(SITES)))

    for day, ready in [(today, 0), (first, 20), (last, 19), (today + timedelta(365), 0), (date.max, 0)]:
        board = quick_call("board/day", date=str(day))
        assert [site["crews"]["ready"] for site in board["sites"]] == [ready] * SITES
        assert {site["is_finished_earlier"] for site in board["sites"]} == {day > last}

    forecasts = timed_call("forecasts/all")
    assert list(forecasts.values()) == [dict(last_crew=str(last))] * SITES, forecasts
    assert len(timed_call("forecasts/at_site", site_id=sites[-1])["ready"]) == 999
    assert len(timed_call("board/site_week", site_id=sites[-1])) == 7
    assert len(timed_call("proposals/ready_at", site_id=sites[-1])["crews"]) == 30
    assert timed_call("proposals/for_site", site_id=sites[-1], date=str(last))["standing"]["crews"]["ready"] == 19


def check_first_days(pool, today):
    """Ten sites start on each of 50 dates, and have 20 ready crews a day from then on."""
    dates = [str(today + timedelta(ahead)) for ahead in range(11, 61)]
    towns = list(pool.map(lambda number: add_town(number, dates[0], dates[-1]), range(TOWNS)))
    needs = [dict(kind=kind, count=1) for kind in PLENTIFUL]
    sites = list(pool.map(
        lambda number: post_site(number, towns[0], needs, first_day=dates[number // 10]), range(SITES)))

    for day, started in [(str(today), 0), (dates[0], 10), (dates[25], 260), (dates[-1], SITES)]:
        board = quick_call("board/day", date=day)
        assert {site["site_id"] for site in board["sites"] if site["crews"]["ready"]} == set(sites[:started])
        assert len(board["sites"]) == started

    assert timed_call("forecasts/all")[sites[-1]] == dict(gap=999 - 20)
    assert {day["starts"] for day in timed_call("board/site_week", site_id=sites[-1])} == {dates[-1]}


def check_thirty_crews_together(pool, today):
    """Each takes all that every town has of 18 kinds."""
    first, last = str(today + timedelta(1)), str(today + timedelta(40))
    towns = list(pool.map(lambda number: add_town(number, first, last, count=1), range(TOWNS)))
    site_id = post_site(0, towns[0], [dict(kind=kind, count=TOWNS) for kind in PLENTIFUL])
    listed = timed_call("proposals/ready_at", site_id=site_id)
    ids = timed_call("crews/accept_together", site_id=site_id, needs=listed["needs"], picks=listed["crews"])
    assert len(ids) == 30
    supply = call("board/day", date=listed["crews"][-1]["date"])["supply"]
    assert [kind["committed"] for kind in supply] == [TOWNS] * len(PLENTIFUL)


def check_crew_of_many_parts(_pool, today):
    """Each unit is a part by itself, and there are about as many as one request can hold."""
    town_id = add_town(0, str(today), str(today + timedelta(1)))
    day = str(today + timedelta(1))
    needs = [dict(kind=kind, count=999) for kind in PLENTIFUL[:12]]
    parts = [dict(need, town_id=town_id, count=1) for need in needs for _ in range(need["count"])]
    seen = dict(site_id=post_site(0, town_id, needs), date=day, needs=needs, number=1)

    def committed():
        return sum(supply["committed"] for supply in call("board/day", date=day)["supply"])

    crew_id = timed_call("crews/accept", seen=seen, parts=parts)
    assert committed() == len(parts)
    timed_call("crews/call_off", id=crew_id)
    assert committed() == 0


def check_moving_every_crew(pool, today):
    """A site has all the crews that it can, and each takes 18 kinds from every town."""
    first, last = today + timedelta(2), today + timedelta(60)
    towns = list(pool.map(lambda number: add_town(number, str(first), str(last)), range(TOWNS)))
    needs = [dict(kind=kind, count=TOWNS) for kind in PLENTIFUL]
    parts = [dict(town_id=town, kind=kind, count=1) for kind in PLENTIFUL for town in towns]
    site_id = post_site(0, towns[0], needs)
    for crew in range(999):
        day = str(first + timedelta(crew // 20))
        call("crews/accept", parts=parts,
             seen=dict(site_id=site_id, date=day, needs=needs, number=crew % 20 + 1))

    was = call("sites/one", id=site_id)["site"]["details"]
    moved = dict(was, meeting_place="School", first_day=str(first))
    timed_call("sites/update", id=site_id, change=dict(was=was, now=moved))
    assert len(timed_call("reminders/mine")[0]["towns"]) == TOWNS
    crews = timed_call("rosters/on_date", date=day)
    assert {(crew["meeting_place"], crew["was"]["place"]) for crew in crews} == {
        ("School, Town 0", "Plaza, Town 0")}


def check_many_warnings(pool, today):
    """Every site's crew is moved, each has every town, and some are on each of 60 dates."""
    dates = [str(today + timedelta(ahead)) for ahead in range(1, 61)]
    towns = list(pool.map(lambda number: add_town(number, dates[0], dates[-1]), range(TOWNS)))
    needs = [dict(kind="laborer", count=TOWNS)]
    parts = [dict(town_id=town, kind="laborer", count=1) for town in towns]

    def move_a_crew(number):
        site_id = post_site(number, towns[0], needs)
        call("crews/accept", parts=parts,
             seen=dict(site_id=site_id, date=dates[number % 60], needs=needs, number=1))
        was = call("sites/one", id=site_id)["site"]["details"]
        call("sites/update", id=site_id, change=dict(was=was, now=dict(was, meeting_place="School")))

    list(pool.map(move_a_crew, range(SITES)))
    reminders = timed_call("reminders/mine")
    assert [len(reminder["towns"]) for reminder in reminders] == [TOWNS] * SITES
    timed_call("reminders/dismiss", site_id=reminders[0]["site_id"], seen=reminders[0]["edit_id"])
    assert call("reminders/mine") == reminders[1:]

    kept = timed_call("offers/withdraw_onward", first=dict(date=dates[0], town_id=towns[0], kind="laborer"))
    assert [offer["lot"]["date"] for offer in kept] == dates
    assert sum(offer["committed"] for offer in kept) == SITES


def run_on_new_server(check, log):
    email, password = "admin@example.com", "a-long-password"
    settings = dict(os.environ, ADMIN_EMAIL=email, ADMIN_PASSWORD=password, DATA=check.__name__)
    server = subprocess.Popen([os.environ["PROGRAM"]], env=settings, stderr=log)
    try:
        wait_for_server()
        headers.pop("cookie", None)
        call("account/sign_in", email=email, password=password)
        with ThreadPoolExecutor(8) as pool:
            check(pool, date.fromisoformat(call("board/day")["today"]))
    finally:
        server.terminate()
        server.wait()


with open("server.log", "w") as server_log:
    run_on_new_server(check_race, server_log)
    run_on_new_server(check_different_gaps, server_log)
    run_on_new_server(check_every_date, server_log)
    run_on_new_server(check_first_days, server_log)
    run_on_new_server(check_thirty_crews_together, server_log)
    run_on_new_server(check_crew_of_many_parts, server_log)
    run_on_new_server(check_moving_every_crew, server_log)
    run_on_new_server(check_many_warnings, server_log)

# Changes are saved one at a time, so everyone waits for a slow one. The store logs those.
with open("server.log") as server_log:
    slow_changes = [line for line in server_log if "ran for over a second" in line]
    assert not slow_changes, slow_changes

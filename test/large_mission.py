#!/usr/bin/env python3
"""Runs the built server with the largest import, a hundred teams that report at once, and an
observer who reports for as long as they're allowed to."""
import json
import os
import re
import subprocess
import tempfile
import time
import urllib.error
import urllib.request
import uuid
from concurrent.futures import ThreadPoolExecutor

URL = os.environ["URL"]
STATIONS, DISTRICTS, TEAMS = 5000, 25, 100
KINDS = ["Urban"] * 5 + ["Rural"] * 3 + ["Remote"] * 2
PASSWORD = "a-long-test-password"
ADMIN = {"ADMIN_EMAIL": "admin@example.com", "ADMIN_PASSWORD": PASSWORD}
PRINTED_MAIL = {"SMTP": "log", "MAIL_FROM": "app@example.com", "SITE_URL": URL}


def new_browser():
    return urllib.request.build_opener(
        urllib.request.ProxyHandler({}), urllib.request.HTTPCookieProcessor()
    )


office = new_browser()
server_log = tempfile.NamedTemporaryFile("ab")


def call(export, browser=office, **arguments):
    headers = {"Content-Type": "application/json", "Origin": URL}
    headers["Idempotency-Key"] = str(uuid.uuid4())
    body = json.dumps(arguments, ensure_ascii=False).encode()
    request = urllib.request.Request(f"{URL}/_calls/{export}", body, headers)
    with browser.open(request, timeout=60) as reply:
        return json.loads(reply.read() or "null")


def start(settings):
    server = subprocess.Popen([os.environ["PROGRAM"]], env=os.environ | settings, stderr=server_log)
    for _ in range(300):
        try:
            office.open(f"{URL}/healthz").close()
            return server
        except OSError:
            time.sleep(0.1)
    stop(server)
    raise SystemExit("the server didn't start")


def stop(server):
    server.terminate()
    server.wait()


def timed(label, work):
    began = time.monotonic()
    result = work()
    print(f"{label}: {time.monotonic() - began:.3f} s")
    return result


def sheet():
    rows = [
        f"S-{n},Primary School number {n},District {n % DISTRICTS},"
        f"{KINDS[n // DISTRICTS % len(KINDS)]},{n} Long Road by the old market square"
        for n in range(STATIONS)
    ]
    return "\n".join(["code,name,district,kind,address"] + rows)


def claim_suggestion(team_id):
    """Claims the suggested station, asking again if another team got there first."""
    while True:
        stop = {"team_id": team_id}
        stop["station_id"] = call("field/briefing", team_id=team_id)["suggested_id"]
        try:
            call("moves/claim_next", **stop)
            return stop
        except urllib.error.HTTPError as refusal:
            assert b"Another team has just taken" in refusal.read(), refusal


def visit(stop):
    call("moves/check_in", **stop)
    call("reports/check_out", **stop)


def visit_suggestion(team_id):
    visit(claim_suggestion(team_id))


def choose_together(pool, teams):
    """Every team claims a station before any of them gets there."""
    stops = timed("a round of claims", lambda: list(pool.map(claim_suggestion, teams)))
    outlook = timed("outlook", lambda: call("coverage/outlook"))
    assert outlook["under_way"]["total"]["stations"] == TEAMS, outlook
    assert outlook["expected"]["total"]["observed"] == outlook["mix"]["total"]["observed"] + TEAMS
    districts = timed("districts", lambda: call("coverage/districts"))
    assert sum(it["outlook"]["under_way"]["total"]["stations"] for it in districts) == TEAMS
    list(pool.map(visit, stops))


def tidy_up(team_id):
    """Leaves the team with a lead, by way of each thing that the office can undo."""
    stop = {"team_id": team_id}
    stop["station_id"] = call("field/briefing", team_id=team_id)["suggested_id"]
    for export in ["check_in", "undo_check_in", "claim_next", "release"]:
        call(f"moves/{export}", **stop)


def end_the_day(pool, teams):
    """Every team has claimed a station, and every tenth has got there."""
    stops = list(pool.map(claim_suggestion, teams))
    for stop in stops[::10]:
        call("moves/check_in", **stop)
    answer = timed("signing all off", lambda: call("watch/sign_all_off"))
    at_stations = [f"Team {n}" for n in range(0, TEAMS, 10)]
    assert answer == {"count": TEAMS - len(at_stations), "still_on_duty": at_stations}, answer
    assert call("coverage/outlook")["under_way"]["total"]["stations"] == len(at_stations)


def run_mission():
    call("account/sign_in", email=ADMIN["ADMIN_EMAIL"], password=PASSWORD)
    assert timed("import", lambda: call("importing/add_all", sheet=sheet())) == STATIONS
    teams = [
        call("teams/add", details={"name": f"Team {n}", "district": f"District {n % DISTRICTS}"})
        for n in range(TEAMS)
    ]
    with ThreadPoolExecutor(8) as pool:
        for _ in range(3):
            timed("a round of visits", lambda: list(pool.map(visit_suggestion, teams)))
        choose_together(pool, teams)

    timed("tidying up", lambda: list(map(tidy_up, teams)))
    timed("briefing", lambda: call("field/briefing", team_id=teams[0]))
    assert all(team["lead"] for team in timed("board", lambda: call("watch/board")))
    timed("signing off", lambda: [call("watch/sign_off", team_id=team_id) for team_id in teams])
    timed("putting all on duty", lambda: call("watch/start_all"))
    with ThreadPoolExecutor(8) as pool:
        end_the_day(pool, teams)
    timed("putting all on duty", lambda: call("watch/start_all"))
    assert len(timed("log", lambda: call("reports/log"))) == 4 * TEAMS

    # Teams that follow their suggestions end up with a sample that's shaped like the region.
    region = call("coverage/region")
    print(region)
    for row in region["kinds"]:
        of_observed = row["tally"]["observed"] / region["total"]["observed"]
        assert abs(of_observed - row["tally"]["stations"] / STATIONS) < 0.05, region


def refuse_ditto_marks(sheet):
    """The last two addresses are ditto marks, which would otherwise quote the last station."""
    lines = sheet.split("\n")
    lines[-2:] = [line.rsplit(",", 1)[0] + ',"' for line in lines[-2:]]
    try:
        call("importing/add_all", sheet="\n".join(lines))
    except urllib.error.HTTPError as refusal:
        assert f"Line {STATIONS} can't be read".encode() in refusal.read(), refusal
    else:
        raise SystemExit("a sheet with ditto marks was imported")


def import_widest_sheet():
    """Every cell is as long as it may be, in letters that take four bytes each."""
    letter = "\N{ADLAM SMALL LETTER ALIF}"
    cells = ",".join(letter * length for length in [100, 40, 40, 200])
    rows = [f"{letter * 16}{n:04},{cells}" for n in range(STATIONS)]
    widest = "\n".join(["code,name,district,kind,address"] + rows)
    assert call("importing/preview", sheet=widest)["added"] == STATIONS
    timed("ditto marks", lambda: refuse_ditto_marks(widest))
    assert timed("widest import", lambda: call("importing/add_all", sheet=widest)) == STATIONS
    assert len(timed("stations", lambda: call("stations/list"))) == 2 * STATIONS

    # Half of the region is now of a new kind, in a district that has no team.
    [need] = timed("needs", lambda: call("needs/list"))
    assert need["points_behind"] == 50 and len(need["teams"]) == TEAMS + 1, need
    assert [(it["open_stations"], it["team_count"]) for it in need["districts"]] == [(STATIONS, 0)]


def mailed_code():
    for _ in range(300):
        with open(server_log.name, errors="replace") as log:
            if link := re.search(r"/reset#(\w+)", log.read()):
                return link[1]
        time.sleep(0.1)
    raise SystemExit("no invitation was mailed")


def flood_with_reports():
    """Reports are never deleted, so one observer's mustn't be able to stop a screen from loading."""
    team_id = call("teams/add", details={"name": "Flood", "district": "District 0"})
    call("people/invite", name="Mal", email="mal@example.com", role="observer", team_id=team_id)
    phone = new_browser()
    call("reset/set_password", phone, code=mailed_code(), password=PASSWORD)
    call("account/sign_in", phone, email="mal@example.com", password=PASSWORD)
    refusal = {
        "team_id": team_id,
        "station_id": call("field/own_briefing", phone)["suggested_id"],
        "is_checked_in": False,
        "reason": "out_of_reach",
        "note": "\N{BALLOT BOX WITH BALLOT}" * 1000,
    }

    def report(attempts):
        try:
            for _ in range(attempts):
                call("reports/report_refusal", phone, **refusal)
        except urllib.error.HTTPError as refused:
            assert refused.code == 400, refused

    # If all of these were saved, reading them would take more memory than a request is given.
    with ThreadPoolExecutor(8) as pool:
        timed("flood", lambda: list(pool.map(report, [5000] * 8)))

    assert len(timed("board", lambda: call("watch/board"))) == TEAMS + 1
    assert len(timed("log", lambda: call("reports/log"))) == 4 * TEAMS + 1000
    timed("briefing", lambda: call("field/own_briefing", phone))

    # The team's work goes on through the coordinator.
    stop = {"team_id": team_id, "station_id": refusal["station_id"]}
    call("moves/check_in", phone, **stop)
    call("reports/check_out", **stop)


# The server has to start with no settings and no data.
stop(start({}))
server = start(ADMIN | PRINTED_MAIL)
try:
    run_mission()
    flood_with_reports()
    import_widest_sheet()
finally:
    stop(server)

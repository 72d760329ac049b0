#!/usr/bin/env python3
"""Sends the built program its largest requests, and races real confirmations."""
import json, os, subprocess, time, urllib.error, urllib.request
from concurrent.futures import ThreadPoolExecutor
from datetime import date, timedelta

OFFICE = "the admin token for this script"


def call(token, method, path, body=None):
    request = urllib.request.Request(
        os.environ["URL"] + path, json.dumps(body).encode() if body else None, method=method,
        headers={"authorization": "Bearer " + token, "content-type": "application/json"})
    try:
        reply = urllib.request.urlopen(request, timeout=120)
    except urllib.error.HTTPError as refusal:
        reply = refusal
    return reply.status, json.loads(reply.read() or "null")


def ok(*request):
    status, body = call(*request)
    assert status in (200, 201, 204), (request[1:3], status, body)
    return body


def add_person(role, **rest):
    id = ok(OFFICE, "POST", "/accounts", {"name": "x" * 200, "role": role, **rest})["id"]
    return id, ok(OFFICE, "POST", f"/accounts/{id}/token")["token"]


def wait_until_up():
    for _ in range(600):
        try:
            return urllib.request.urlopen(os.environ["URL"] + "/healthz")
        except OSError:
            time.sleep(0.1)
    raise SystemExit("the server didn't start")


def run():
    school = ok(OFFICE, "POST", "/schools", {"name": "Oak"})["id"]
    clock = lambda minute: f"{minute // 60:02}:{minute % 60:02}"
    periods = list(range(31))
    ok(OFFICE, "PUT", f"/schools/{school}/schedules/2024-01-01", {"periods": [
        {"period": n, "starts": clock(46 * n), "ends": clock(46 * n + 46)} for n in periods]})
    rates = {"daily_cents": 99_999_999, "long_term_daily_cents": 100_000_000,
             "full_day_minutes": 1426, "long_term_days": 262}
    ok(OFFICE, "PUT", "/rates/2024-01-01", rates)
    teacher_id, teacher = add_person("teacher", school_id=school)
    _, secretary = add_person("secretary", school_id=school)
    substitutes = [add_person("substitute")[1] for _ in range(8)]

    def hand_in(substitute, day):
        timesheet = {"teacher_id": teacher_id, "day": day, "periods": periods}
        return [entry["id"] for entry in ok(substitute, "POST", "/timesheets", timesheet)["entries"]]

    # A leap year's leave, with every period of its 262 weekdays.
    leave = ok(teacher, "POST", "/absences", {"first_day": "2024-01-01", "last_day": "2024-12-31"})
    assert len(leave["absences"]) == 262 * 31
    days = sorted({absence["day"] for absence in leave["absences"]})
    late = days.pop(100)
    ids = []
    for day in days:
        ids += hand_in(substitutes[0], day)
        if len(ids) >= 500 or day == days[-1]:
            ok(secretary, "POST", "/entries/confirm", {"entry_ids": ids[:500]})
            ids = ids[500:]
    assert not ids

    first = ok(OFFICE, "POST", "/payrolls", {"last_day": "2024-12-31"})
    assert first["report"]["total_cents"] == 261 * 99_999_999
    assert len(first["report"]["uncovered"]) == 31

    # Everyone claims the missing day, and all are confirmed at once.
    rivals = [hand_in(substitute, late) for substitute in substitutes]
    confirm = lambda ids: call(secretary, "POST", "/entries/confirm", {"entry_ids": ids})[0]
    with ThreadPoolExecutor(8) as pool:
        statuses = sorted(pool.map(confirm, rivals))
    assert statuses == [204] + [409] * 7, statuses

    # It goes to the one who worked the other days, and completes their run.
    ok(secretary, "POST", "/entries/reject", {"entry_ids": sum(rivals[1:], [])})
    assert confirm(rivals[0]) == 204
    second = ok(OFFICE, "POST", "/payrolls", {"last_day": "2025-01-31"})["report"]
    assert len(second["back_pay"]) == 262 and second["total_cents"] == 100_000_000 + 261
    assert ok(OFFICE, "GET", f"/payrolls/{first['payroll']['id']}") == first

    # The longest leave is reported with one period of one day, and gains all of the rest.
    bells = ok(OFFICE, "GET", f"/schools/{school}/schedules/2024-01-01")["periods"]
    ok(OFFICE, "PUT", f"/schools/{school}/schedules/2020-01-01", {"periods": bells[:1]})
    holiday = ok(OFFICE, "POST", "/holidays", {"first_day": "2020-01-02", "last_day": "2021-01-01"})
    year = {"first_day": "2020-01-01", "last_day": "2020-12-31"}
    assert len(ok(teacher, "POST", "/absences", year)["absences"]) == 1
    rotated = [{**bell, "period": 30 - bell["period"]} for bell in bells]
    ok(OFFICE, "PUT", f"/schools/{school}/schedules/2020-01-01", {"periods": rotated})
    ok(OFFICE, "DELETE", f"/holidays/{holiday['id']}")

    # Each of those periods is listed with the longest name, which the first payroll doesn't take.
    longest = "\U00020bb7" * 200
    assert ok(OFFICE, "PUT", f"/accounts/{teacher_id}/name", {"name": longest})["name"] == longest
    third = ok(OFFICE, "POST", "/payrolls", {"last_day": "2025-02-28"})
    assert [each["teacher_name"] for each in third["report"]["uncovered"]] == [longest] * 262 * 31
    for closed in (first, third):
        assert ok(OFFICE, "GET", f"/payrolls/{closed['payroll']['id']}") == closed

    # The longest excuses carry a run across 1,000 school days, which are 200 weeks, and no further.
    on = lambda days: str(date(2010, 1, 4) + timedelta(days))
    ok(OFFICE, "PUT", f"/schools/{school}/schedules/{on(0)}", {"periods": bells})
    ok(OFFICE, "PUT", f"/rates/{on(0)}", {**rates, "long_term_days": 2, "max_excused_days": 1000})
    ill_id, ill = add_person("substitute")
    excuse = lambda first, last: call(
        OFFICE, "POST", "/excuses", {"substitute_id": ill_id, "first_day": first, "last_day": last})[0]
    worked = [0, 1401, 2803]
    for day in worked:
        ok(teacher, "POST", "/absences", {"first_day": on(day)})
        assert confirm(hand_in(ill, on(day))) == 204
    for after, before in zip(worked, worked[1:]):
        for first in range(after + 1, before, 100):
            assert excuse(on(first), on(min(first + 365, before - 1))) == 201
    runs = ok(ill, "GET", f"/accounts/{ill_id}/runs")["runs"]
    assert [(each["excused_days"], each["long_term_on"], each["broken_on"]) for each in runs] == [
        (1000, on(1401), on(2802)), (0, None, on(2804))]
    fourth = ok(OFFICE, "POST", "/payrolls", {"last_day": "2025-03-31"})["report"]
    assert [line["cents"] for line in fourth["back_pay"]] == [100_000_000, 100_000_000, 99_999_999]

    # An excuse and a confirmation for one date arrive together.
    with ThreadPoolExecutor(2) as pool:
        for week in range(410, 450):
            day = on(7 * week)
            ids = hand_in(ill, day)[:1]
            sent = [pool.submit(confirm, ids), pool.submit(excuse, day, day)]
            assert [each.result() for each in sent] in ([204, 409], [409, 201])


with open("server.log", "w") as log:
    server = subprocess.Popen(
        [os.environ["PROGRAM"]], env={**os.environ, "ADMIN_TOKEN": OFFICE}, stderr=log)
    try:
        wait_until_up()
        run()
    finally:
        server.terminate()
        server.wait()

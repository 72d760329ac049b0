#!/usr/bin/env python3
"""Sends the built program its largest requests, and races real confirmations."""
import os
from concurrent.futures import ThreadPoolExecutor
from datetime import date, timedelta

from service import OFFICE, add_person, call, ok, serving

PERIODS = list(range(31))
WEEKDAYS = 262  # In 2020 and in 2024, which are leap years.
RATES = {"daily_cents": 99_999_999, "long_term_daily_cents": 100_000_000,
         "full_day_minutes": 46 * len(PERIODS), "long_term_days": WEEKDAYS}
LONG_NAME = "x" * 200


class School:
    """It has every period that a day can have, of 46 minutes each."""

    def __init__(self):
        self.id = ok(OFFICE, "POST", "/schools", {"name": "Oak"})["id"]
        clock = lambda minute: f"{minute // 60:02}:{minute % 60:02}"
        self.set_schedule("2024-01-01", [
            {"period": n, "starts": clock(46 * n), "ends": clock(46 * n + 46)} for n in PERIODS])
        self.bells = ok(OFFICE, "GET", f"/schools/{self.id}/schedules/2024-01-01")["periods"]
        self.teacher = add_person("teacher", name=LONG_NAME, school_id=self.id)
        self.secretary = add_person("secretary", name=LONG_NAME, school_id=self.id)

    def set_schedule(self, first_day, bells):
        ok(OFFICE, "PUT", f"/schools/{self.id}/schedules/{first_day}", {"periods": bells})

    def report(self, first_day, last_day):
        leave = {"first_day": first_day, "last_day": last_day}
        return ok(self.teacher.token, "POST", "/absences", leave)["absences"]

    def hand_in(self, substitute, day):
        timesheet = {"teacher_id": self.teacher.id, "day": day, "periods": PERIODS}
        return [entry["id"] for entry in ok(substitute.token, "POST", "/timesheets", timesheet)["entries"]]

    def confirm(self, ids):
        return call(self.secretary.token, "POST", "/entries/confirm", {"entry_ids": ids})[0]


def add_substitute():
    return add_person("substitute", name=LONG_NAME)


def excuse(substitute, first_day, last_day):
    body = {"substitute_id": substitute.id, "first_day": first_day, "last_day": last_day}
    return call(OFFICE, "POST", "/excuses", body)[0]


def close(last_day):
    return ok(OFFICE, "POST", "/payrolls", {"last_day": last_day})


def read_again(closed):
    return ok(OFFICE, "GET", f"/payrolls/{closed['payroll']['id']}")


def cover_all_but_a_day_of_the_longest_leave(school, substitute):
    """Returns the closed payroll, and the day that's missing."""
    absences = school.report("2024-01-01", "2024-12-31")
    assert len(absences) == WEEKDAYS * len(PERIODS)
    days = sorted({absence["day"] for absence in absences})
    missing = days.pop(100)
    ids = []
    for day in days:
        ids += school.hand_in(substitute, day)
        if len(ids) >= 500 or day == days[-1]:
            assert school.confirm(ids[:500]) == 204
            ids = ids[500:]
    assert not ids

    closed = close("2024-12-31")
    assert closed["report"]["total_cents"] == (WEEKDAYS - 1) * 99_999_999
    assert len(closed["report"]["uncovered"]) == len(PERIODS)
    return closed, missing


def race_for_the_missing_day(school, substitute, day):
    """Eight people claim it, and all are confirmed at once."""
    claims = [school.hand_in(each, day) for each in [substitute] + [add_substitute() for _ in range(7)]]
    with ThreadPoolExecutor(8) as pool:
        statuses = sorted(pool.map(school.confirm, claims))
    assert statuses == [204] + [409] * 7, statuses

    # It goes to the one who worked the other days, and completes their run, which adds a cent to each.
    ok(school.secretary.token, "POST", "/entries/reject", {"entry_ids": sum(claims[1:], [])})
    assert school.confirm(claims[0]) == 204
    report = close("2025-01-31")["report"]
    assert len(report["back_pay"]) == WEEKDAYS and report["total_cents"] == 100_000_000 + WEEKDAYS - 1


def grow_the_longest_leave(school):
    """It's reported with one period of one day, and gains all of the rest."""
    school.set_schedule("2020-01-01", school.bells[:1])
    holiday = ok(OFFICE, "POST", "/holidays", {"first_day": "2020-01-02", "last_day": "2021-01-01"})
    assert len(school.report("2020-01-01", "2020-12-31")) == 1
    school.set_schedule("2020-01-01", [{**bell, "period": 30 - bell["period"]} for bell in school.bells])
    ok(OFFICE, "DELETE", f"/holidays/{holiday['id']}")


def list_that_leave_with_the_longest_name(school):
    longest = "\U00020bb7" * 200
    assert ok(OFFICE, "PUT", f"/accounts/{school.teacher.id}/name", {"name": longest})["name"] == longest
    keyed_close = lambda: call(OFFICE, "POST", "/payrolls", {"last_day": "2025-02-28"}, "the close's key")
    status, closed = keyed_close()
    assert status == 201, closed
    names = [each["teacher_name"] for each in closed["report"]["uncovered"]]
    assert names == [longest] * WEEKDAYS * len(PERIODS)
    assert read_again(closed) == closed

    # That reply is too large to keep for a repeat, so its payroll has to be found in the list.
    status, again = keyed_close()
    assert (status, again["code"]) == (409, "already_done")
    assert ok(OFFICE, "GET", "/payrolls")["items"][-1] == closed["payroll"]


def on(days):
    """Counts from the first Monday of 2010."""
    return str(date(2010, 1, 4) + timedelta(days))


def excuse_the_longest_gap(school, substitute):
    """The longest excuses carry a run across 1,000 school days, which are 200 weeks, and no further."""
    school.set_schedule(on(0), school.bells)
    ok(OFFICE, "PUT", f"/rates/{on(0)}", {**RATES, "long_term_days": 2, "max_excused_days": 1000})
    gap = 200 * 7
    worked = _, second, third = 0, gap + 1, 2 * gap + 3
    for day in worked:
        ok(school.teacher.token, "POST", "/absences", {"first_day": on(day)})
        assert school.confirm(school.hand_in(substitute, on(day))) == 204
    for after, before in zip(worked, worked[1:]):
        for start in range(after + 1, before, 100):
            assert excuse(substitute, on(start), on(min(start + 365, before - 1))) == 201

    runs = ok(substitute.token, "GET", f"/accounts/{substitute.id}/runs")["runs"]
    assert [(each["excused_days"], each["long_term_on"], each["broken_on"]) for each in runs] == [
        (1000, on(second), on(third - 1)), (0, None, on(third + 1))]
    back_pay = close("2025-03-31")["report"]["back_pay"]
    assert [line["cents"] for line in back_pay] == [100_000_000, 100_000_000, 99_999_999]


def race_excuses_with_confirmations(school, substitute):
    """Each pair is for one date, after that gap's last day."""
    with ThreadPoolExecutor(2) as pool:
        for week in range(410, 450):
            day = on(7 * week)
            ids = school.hand_in(substitute, day)[:1]
            sent = [pool.submit(school.confirm, ids), pool.submit(excuse, substitute, day, day)]
            assert [each.result() for each in sent] in ([204, 409], [409, 201])


with serving(os.environ["PROGRAM"]):
    ok(OFFICE, "PUT", "/rates/2024-01-01", RATES)
    oak, ann, bo = School(), add_substitute(), add_substitute()
    first_payroll, missing_day = cover_all_but_a_day_of_the_longest_leave(oak, ann)
    race_for_the_missing_day(oak, ann, missing_day)
    assert read_again(first_payroll) == first_payroll
    grow_the_longest_leave(oak)
    list_that_leave_with_the_longest_name(oak)
    assert read_again(first_payroll) == first_payroll
    excuse_the_longest_gap(oak, bo)
    race_excuses_with_confirmations(oak, bo)

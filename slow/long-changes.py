#!/usr/bin/env python3
"""Makes the large district's longest changes while someone goes on writing. All have to succeed.

district.py says how to run it.
"""
import sys, time, uuid
from concurrent.futures import ThreadPoolExecutor, wait

import district
from district import PERIODS_A_DAY
from service import OFFICE, call, new_token, sql


def select(query):
    """Returns the rows of a query whose columns are numbers."""
    return [[int(value) for value in line.split("|")] for line in sql(query).splitlines()]


def close(last_day, key=None):
    return call(OFFICE, "POST", "/payrolls", {"last_day": last_day}, key)


def beside(what, change, expected, write, every):
    """Calls write(0), write(1) and so on at that interval until the change ends, without waiting
    for one before the next. Returns the change's reply, and what each write returned."""
    def timed(n):
        began = time.time()
        return write(n), time.time() - began

    with ThreadPoolExecutor(400) as pool:
        began, changing, writes = time.time(), pool.submit(change), []
        while not wait([changing], every).done:
            writes.append(pool.submit(timed, len(writes)))
        took = time.time() - began
    (status, reply), writes = changing.result(), [each.result() for each in writes]
    print(f"{what}: {status} in {took:.1f} s, beside {len(writes)} writes of up to",
          f"{max(seconds for _, seconds in writes):.1f} s", flush=True)
    assert status == expected, reply
    return reply, [result for result, _ in writes]


def close_beside_token_changes():
    assert close("2024-11-11")[0] == 201
    for method, expected, last_day in (("DELETE", 204, "2024-11-18"), ("POST", 201, "2024-11-25")):
        preview = call(OFFICE, "GET", f"/payrolls/preview?last_day={last_day}")[1]
        people = [(each["substitute_id"], new_token(each["substitute_id"])) for each in preview["totals"]]

        def change_token(n):
            id, old = people[n]
            status, reply = call(OFFICE, method, f"/accounts/{id}/token")
            assert status == expected and call(old, "GET", "/schools")[0] == 401
            assert method == "DELETE" or call(reply["token"], "GET", "/schools")[0] == 200

        closed, _ = beside(f"a close, with {method} on tokens", lambda: close(last_day), 201, change_token, every=2)
        assert closed["report"] == preview


def keyed_close_beside_keyed_confirmations():
    assert close("2024-12-16")[0] == 201
    pending = select(f"""select id, {district.secretary_of('school_id')} from entry
                         where status = 'pending' and school_id = (
                           select mode() within group (order by school_id) from entry where status = 'pending')
                         order by id""")
    secretary = new_token(pending[0][1])

    def confirm(n):
        chosen = {"entry_ids": [pending[n % len(pending)][0]]}
        return call(secretary, "POST", "/entries/confirm", chosen, str(uuid.uuid4()))[0]

    few_keys = 54  # Just enough new rows that Postgres analyzes their table.
    assert {confirm(n) for n in range(few_keys)} == {204}
    time.sleep(70)  # Once Postgres has counted the keys, it reads all of them to find one.
    keyed_close = lambda: close("2024-12-17", "the close's own key")
    closed, statuses = beside("a close with a key", keyed_close, 201, lambda n: confirm(few_keys + n), every=2)
    assert set(statuses) == {204}
    status, again = keyed_close()
    assert again == closed or (status, again["code"]) == (409, "already_done")  # if it's over 1 MiB
    assert select("select max(id) from payroll") == [[closed["payroll"]["id"]]]


def remove_holiday_beside_reports():
    holiday_id = district.add_holiday_over_leaves("2026-01-06")
    teachers = [new_token(id) for id in district.TEACHERS[:200]]
    report = lambda n: call(teachers[n], "POST", "/absences", {"first_day": "2027-01-11"})[0]
    remove = lambda: call(OFFICE, "DELETE", f"/holidays/{holiday_id}")
    _, statuses = beside("a holiday's removal", remove, 204, report, every=3)
    assert set(statuses) == {201}
    days_away = district.AWAY_EACH_DAY * district.WEEKDAYS_OF_HOLIDAY + len(statuses)
    assert select("""select count(*), count(distinct (teacher_id, day, period)) from absence
                     where day >= '2026-01-06'""") == [[PERIODS_A_DAY * days_away] * 2]


def backdate_schedule_beside_reports():
    schedule = district.schedule_with_another_period(50)
    backdate = lambda: call(OFFICE, "PUT", "/schools/1/schedules/2022-01-01", schedule)
    teachers = [new_token(id) for id in district.teachers_at(1)]
    report = lambda n: call(teachers[n % len(teachers)], "POST", "/absences", {"first_day": "2027-01-12"})[0]
    _, statuses = beside("a backdated schedule", backdate, 204, report, every=1)
    assert set(statuses) == {201}
    [[days]] = select("select count(distinct (teacher_id, day)) from leave_day where school_id = 1")
    assert select("select count(*) from absence where school_id = 1") == [[(PERIODS_A_DAY + 1) * days]]


with district.serving(sys.argv[1]):
    close_beside_token_changes()
    keyed_close_beside_keyed_confirmations()
    remove_holiday_beside_reports()
    backdate_schedule_beside_reports()

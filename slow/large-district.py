#!/usr/bin/env python3
"""Times the closes of a large district, while its staff go on working. district.py says how to run it."""
import collections, sys, threading, time

import district
from district import SUBSTITUTES, TEACHERS
from service import OFFICE, add_person, call, new_token, ok, sql


def timed(method, path, body=None):
    began = time.time()
    status, reply = call(OFFICE, method, path, body)
    assert status in (200, 201), (path, status, reply)
    report = reply.get("report", reply)
    sizes = {name: len(value) for name, value in report.items() if isinstance(value, list)}
    print(f"{method} {path}: {time.time() - began:.2f} s, {sizes}", flush=True)
    return reply


def keep_working(n, stop, statuses):
    school_id = district.SCHOOLS[n]
    secretary, substitute = add_person("secretary", school_id=school_id).token, new_token(SUBSTITUTES[n])
    timesheet = {"teacher_id": district.teachers_at(school_id)[0], "day": "2025-01-06", "periods": [1, 2, 3]}
    ids = [entry["id"] for entry in ok(substitute, "POST", "/timesheets", timesheet)["entries"]]
    while not stop.wait(0.05):
        for decision in ("confirm", "reject"):
            statuses[call(secretary, "POST", "/entries/" + decision, {"entry_ids": ids})[0]] += 1


def keep_renaming(stop, statuses):
    """Each close has to finish, though the people in its report are renamed as it runs."""
    for id in SUBSTITUTES:
        statuses[call(OFFICE, "PUT", f"/accounts/{id}/name", {"name": f"substitute {id}"})[0]] += 1
        if stop.wait(0.1):
            return


def grow_leaves():
    """Gives every leave of 2025 its periods, and then one school another period in every year."""
    holiday_id = district.add_holiday_over_leaves("2025-01-07")
    for request in (("DELETE", f"/holidays/{holiday_id}"),
                    ("PUT", "/schools/1/schedules/2022-01-01", district.schedule_with_another_period(55))):
        began = time.time()
        assert call(OFFICE, *request)[0] == 204
        print(f"{request[0]} {request[1]}: {time.time() - began:.2f} s", flush=True)


def name_the_most_periods():
    """All that those leaves gained is uncovered, and everyone has a name of 200 characters."""
    sql("update account set name = rpad(id::text, 200, 'x')")
    closed = timed("POST", "/payrolls", {"last_day": "2026-01-31"})
    assert all(each["teacher_name"] == str(each["teacher_id"]).ljust(200, "x")
               for each in closed["report"]["uncovered"])
    assert timed("GET", f"/payrolls/{closed['payroll']['id']}") == closed


def show_the_most_runs():
    """One substitute covers every teacher in 2000, for a minute at each school on each Monday. For over
    20 years, they then have a year's excuse and new rates beginning each day."""
    id = add_person("substitute").id
    sql(f"""
        insert into rates select date '2000-01-03' + n, 12000, 18000, 240, 10, 1000 from generate_series(0, 7999) n;
        insert into absence (teacher_id, school_id, day, period, reported_by)
          select id, school_id, date '2000-01-03' + id::int / {len(district.SCHOOLS)} * 7, 1, id
          from account where role = 'teacher';
        insert into entry (substitute_id, teacher_id, school_id, day, period, starts, ends, status, decided_by)
          select {id}, teacher_id, school_id, day, 1, school_id, school_id + 1, 'confirmed',
            {district.secretary_of('school_id')}
          from absence where day < '2001-01-01';
        insert into excuse (substitute_id, first_day, last_day)
          select {id}, date '2001-01-01' + n, date '2002-01-01' + n from generate_series(0, 9499) n""")
    assert len(timed("GET", f"/accounts/{id}/runs")["runs"]) == len(TEACHERS)
    timed("GET", "/payrolls/preview?last_day=2025-01-16")


def print_peak_memory(server):
    print(*(line.strip() for line in open(f"/proc/{server.pid}/status") if line.startswith("VmHWM")))


def close_and_read():
    first = timed("POST", "/payrolls", {"last_day": "2024-12-13"})
    assert timed("GET", f"/payrolls/{first['payroll']['id']}") == first
    timed("GET", "/payrolls/preview?last_day=2024-12-31")
    for path in ("/entries?status=pending", "/absences", "/pay-lines?first_day=2024-12-01",
                 "/excuses", f"/accounts/{SUBSTITUTES[0]}/runs"):
        timed("GET", path)


def close_while_staff_work():
    stop, statuses, renames = threading.Event(), collections.Counter(), collections.Counter()
    staff = [threading.Thread(target=keep_working, args=(n, stop, statuses)) for n in range(4)]
    staff.append(threading.Thread(target=keep_renaming, args=(stop, renames)))
    for each in staff:
        each.start()
    try:
        time.sleep(2)
        timed("POST", "/payrolls", {"last_day": "2024-12-31"})
        timed("POST", "/payrolls", {"last_day": "2025-01-15"})
    finally:
        stop.set()
        for each in staff:
            each.join()
    print("the secretaries' replies meanwhile:", dict(statuses), "and the renames':", dict(renames))
    assert set(statuses) == {204} and set(renames) == {200}


with district.serving(sys.argv[1]) as server:
    close_and_read()
    close_while_staff_work()
    show_the_most_runs()
    grow_leaves()
    print_peak_memory(server)
    name_the_most_periods()
    print_peak_memory(server)

#!/usr/bin/env python3
"""Makes each long change while every kind of everyday write goes on. All have to succeed at once.

A trigger has the change take seconds on a small district, as it does on a large one.
"""
import itertools, os, subprocess
from concurrent.futures import ThreadPoolExecutor, wait
from datetime import date, timedelta

from service import OFFICE, PSQL, add_person, ok, serving, sql


def schedule(periods, minutes=55):
    return {"periods": [{"period": n, "starts": f"{7 + n:02}:00", "ends": f"{7 + n:02}:{minutes}"} for n in periods]}


class School:
    """Its teacher is away on one new Monday after another, and its substitute covers period 1."""

    def __init__(self, name):
        self.id = ok(OFFICE, "POST", "/schools", {"name": name})["id"]
        ok(OFFICE, "PUT", f"/schools/{self.id}/schedules/2000-01-03", schedule([1, 2]))
        self.teacher = add_person("teacher", school_id=self.id)
        self.secretary = add_person("secretary", school_id=self.id)
        self.substitute = add_person("substitute")
        self.mondays = map(lambda week: str(date(2000, 1, 3) + timedelta(7 * week)), itertools.count())
        self.days_worked = []

    def work(self, keyed=False):
        day = next(self.mondays)
        timesheet = {"teacher_id": self.teacher.id, "day": day, "periods": [1, 2]}
        first, second = ok(self.substitute.token, "POST", "/timesheets", timesheet, keyed)["entries"]
        ok(self.secretary.token, "POST", "/entries/confirm", {"entry_ids": [first["id"]]}, keyed)
        ok(self.secretary.token, "POST", "/entries/reject", {"entry_ids": [second["id"]]}, keyed)
        absences = ok(self.teacher.token, "POST", "/absences", {"first_day": day}, keyed)["absences"]
        ok(self.teacher.token, "DELETE", f"/absences/{absences[1]['id']}", None, keyed)
        self.days_worked.append(day)


def change_account(id, keyed):
    ok(OFFICE, "PUT", f"/accounts/{id}/name", {"name": "renamed"}, keyed)
    ok(OFFICE, "DELETE", f"/accounts/{id}/token", None, keyed)
    ok(OFFICE, "POST", f"/accounts/{id}/token", None, keyed)


def beside(change, first_write, *writers):
    """Starts the writers in turn, two a second, while the change runs. It waits for 2 seconds before
    its first write, such as "insert on payroll", and for 2 at its commit for each row of that."""
    sql(f"""create sequence tries;
        create function begin_slowly() returns trigger language plpgsql
          as $$begin perform nextval('tries'), pg_sleep(2); return null; end$$;
        create function end_slowly() returns trigger language plpgsql
          as $$begin perform pg_sleep(2); return null; end$$;
        create trigger begin_slowly before {first_write} execute function begin_slowly();
        create constraint trigger end_slowly after {first_write} initially deferred
          for each row execute function end_slowly()""")
    with ThreadPoolExecutor(200) as pool:
        changing, writes = pool.submit(change), []
        for writer in itertools.cycle(writers):
            if wait([changing], 0.5).done:
                break
            writes.append(pool.submit(writer))
    for each in [changing] + writes:
        each.result()

    # A change that can lose to another write once can lose every time.
    tries = sql("select last_value from tries")
    assert tries == "1", f"the change was run {tries} times"
    sql("set client_min_messages = warning; drop function begin_slowly, end_slowly cascade; drop sequence tries")


def close_beside_writes(last_day, keyed):
    # The accounts that change are those of people whom the close names.
    busy, named = School(f"busy to {last_day}"), School(f"named to {last_day}")
    named.work()
    close = lambda last_day: ok(OFFICE, "POST", "/payrolls", {"last_day": last_day}, keyed)
    beside(lambda: close(last_day), "insert on payroll",
           lambda: busy.work(keyed),
           lambda: change_account(named.teacher.id, keyed),
           lambda: change_account(named.substitute.id, keyed))

    # What that close didn't pay, the next one does.
    close(str(date.fromisoformat(last_day) + timedelta(1)))
    for school in (busy, named):
        lines = ok(OFFICE, "GET", f"/pay-lines?substitute_id={school.substitute.id}")["items"]
        assert [(each["line"]["day"], each["line"]["cents"]) for each in lines] == [
            (day, 50_00) for day in sorted(school.days_worked)]


def grow_leave(school, change, first_write, keyed):
    """The change adds to the school's leave from 2026-03-02 to the 4th. Other teachers report the
    same days meanwhile, and all have to end up with every period of them."""
    leave = {"first_day": "2026-03-02", "last_day": "2026-03-04"}
    away = [add_person("teacher", school_id=school.id)]
    ok(away[0].token, "POST", "/absences", leave)

    def report():
        teacher = add_person("teacher", school_id=school.id)
        away.append(teacher)
        ok(teacher.token, "POST", "/absences", leave, keyed)

    beside(change, first_write, report, lambda: school.work(keyed), lambda: change_account(away[0].id, keyed))
    held = [(f"2026-03-0{day}", each["period"]) for day in (2, 3, 4)
            for each in ok(OFFICE, "GET", f"/schools/{school.id}/schedules/2026-03-0{day}")["periods"]]
    assert sql(f"""select distinct string_agg(day || ' ' || period, ',' order by day, period) from absence
                   where teacher_id in ({','.join(str(each.id) for each in away)}) group by teacher_id
               """) == ",".join(f"{day} {period}" for day, period in held)


def remove_holiday_beside_writes(keyed):
    school = School(f"holiday, {keyed=}")
    holiday = ok(OFFICE, "POST", "/holidays", {"first_day": "2026-03-03", "last_day": "2026-03-03"})
    remove = lambda: ok(OFFICE, "DELETE", f"/holidays/{holiday['id']}", None, keyed)
    grow_leave(school, remove, "delete on holiday", keyed)


def set_schedule_beside_writes(keyed):
    school = School(f"schedule, {keyed=}")
    school.work()
    replace = lambda: ok(OFFICE, "PUT", f"/schools/{school.id}/schedules/2000-01-03", schedule([1, 2, 3], 45), keyed)
    grow_leave(school, replace, "delete on bell", keyed)
    assert sql(f"select distinct ends - starts from entry where school_id = {school.id}") == "45"


def wait_without_connections():
    """More reports wait for a long change than the server has connections, and hold up nothing else."""
    school = School("waiting")
    psql = subprocess.Popen(PSQL, stdin=subprocess.PIPE, stdout=subprocess.PIPE, text=True)
    print("begin; update turn set name = name where name = 'leaves' returning name;", file=psql.stdin, flush=True)
    assert psql.stdout.readline() == "leaves\n"
    with ThreadPoolExecutor(40) as pool:
        reports = [pool.submit(ok, school.teacher.token, "POST", "/absences", {"first_day": next(school.mondays)}, True)
                   for _ in range(40)]
        assert not wait(reports, 2).done
        timesheet = {"teacher_id": school.teacher.id, "day": "2000-01-03", "periods": [1]}
        [entry] = ok(school.substitute.token, "POST", "/timesheets", timesheet)["entries"]
        ok(school.secretary.token, "POST", "/entries/confirm", {"entry_ids": [entry["id"]]})
        assert ok(school.teacher.token, "GET", "/absences")["items"] == []
        psql.communicate("commit;")
    assert [len(each.result()["absences"]) for each in reports] == [2] * 40


with serving(os.environ["PROGRAM"]):
    ok(OFFICE, "PUT", "/rates/2000-01-03", {
        "daily_cents": 100_00, "long_term_daily_cents": 150_00, "full_day_minutes": 240, "long_term_days": 3})

    # Once Postgres knows that there are few keys, it reads all of them to find one.
    School("keyed").work(keyed=True)
    sql("analyze acted_once")
    for last_day, keyed in (("2026-01-05", True), ("2026-02-02", False)):
        close_beside_writes(last_day, keyed)
        remove_holiday_beside_writes(keyed)
        set_schedule_beside_writes(keyed)
    wait_without_connections()

#!/usr/bin/env python3
"""Times the closes of a large district, while its staff go on working.

It has 100 schools, 5,000 teachers and 1,000 substitutes, with three years of history. It needs psql
and an empty database, so from the project's top, after a build:

    DATA=$(mktemp -d) kit/bin/with-database slow/large-district.py tmp/main
"""
import collections, contextlib, json, os, subprocess, sys, threading, time, urllib.error, urllib.request

OFFICE = "the admin token for this script"
PORT = os.environ.get("PORT", "8099")

# On each weekday, 250 substitutes are at work. They change teachers every two weeks, and a day in
# twelve is missed, so some runs are long-term and some aren't. Half of the missed days are excused.
HISTORY = """
insert into school (name) select 'school ' || n from generate_series(1, 100) n;
insert into bell select id, '2022-01-01', n, 420 + 60 * n, 475 + 60 * n from school, generate_series(1, 6) n;
insert into account (name, role, school_id) select 'teacher', 'teacher', 1 + n % 100 from generate_series(2, 5001) n;
insert into account (name, role) select 'substitute', 'substitute' from generate_series(1, 1000);
insert into account (name, role, school_id) select 'secretary', 'secretary', n from generate_series(1, 100) n;
insert into rates values ('2022-01-01', 12000, 18000, 240, 10);
create temp table job as
  select date '2022-01-03' + d as day, 2 + (d / 14 * 250 + n) % 5000 as teacher_id,
    5002 + (d / 14 * 250 + n) % 1000 as substitute_id, period, d + n as mix
  from generate_series(0, 1091) d, generate_series(0, 249) n, generate_series(1, 6) period
  where d % 7 < 5;
insert into absence (teacher_id, school_id, day, period, reported_by)
  select teacher_id, 1 + teacher_id % 100, day, period, teacher_id from job;
insert into leave_day (teacher_id, school_id, day, periods, reported_by)
  select teacher_id, 1 + teacher_id % 100, day, array(select generate_series(0, 30)), teacher_id
  from job where period = 1;
insert into entry (substitute_id, teacher_id, school_id, day, period, starts, ends, status, decided_by)
  select substitute_id, teacher_id, 1 + teacher_id % 100, day, period, 420 + 60 * period,
    475 + 60 * period, case when day >= '2024-12-16' and mix % 2 = 0 then 'pending' else 'confirmed' end,
    6002 + teacher_id % 100
  from job where mix % 12 <> 1;
insert into excuse (substitute_id, first_day, last_day)
  select substitute_id, day, day from job where mix % 24 = 1 and period = 1;
analyze account, absence, entry, excuse
"""


def call(token, method, path, body=None, key=None):
    request = urllib.request.Request(
        f"http://127.0.0.1:{PORT}{path}", json.dumps(body).encode() if body else None, method=method,
        headers={"authorization": "Bearer " + token, "content-type": "application/json",
                 **({"idempotency-key": key} if key else {})})
    try:
        reply = urllib.request.urlopen(request, timeout=700)
    except urllib.error.HTTPError as refusal:
        reply = refusal
    return reply.status, json.loads(reply.read() or "null")


def run_sql(statements):
    subprocess.run(["psql", "-q1", "-v", "ON_ERROR_STOP=1", os.environ["DATABASE_URL"]],
                   input=statements, text=True, check=True)


def timed(method, path, body=None):
    began = time.time()
    status, reply = call(OFFICE, method, path, body)
    assert status in (200, 201), (path, status, reply)
    report = reply.get("report", reply)
    sizes = {name: len(value) for name, value in report.items() if isinstance(value, list)}
    print(f"{method} {path}: {time.time() - began:.2f} s, {sizes}", flush=True)
    return reply


def keep_working(n, stop, statuses):
    token_of = lambda id: call(OFFICE, "POST", f"/accounts/{id}/token")[1]["token"]
    account = {"name": "secretary", "role": "secretary", "school_id": 1 + n}
    secretary = token_of(call(OFFICE, "POST", "/accounts", account)[1]["id"])
    substitute = token_of(5002 + n)
    timesheet = {"teacher_id": 100 + n, "day": "2025-01-06", "periods": [1, 2, 3]}
    ids = [entry["id"] for entry in call(substitute, "POST", "/timesheets", timesheet)[1]["entries"]]
    while not stop.wait(0.05):
        for decision in ("confirm", "reject"):
            statuses[call(secretary, "POST", "/entries/" + decision, {"entry_ids": ids})[0]] += 1


def keep_renaming(stop, statuses):
    """Each close has to finish, though the people in its report are renamed as it runs."""
    for id in range(5002, 6002):
        statuses[call(OFFICE, "PUT", f"/accounts/{id}/name", {"name": f"substitute {id}"})[0]] += 1
        if stop.wait(0.1):
            return


def grow_leaves():
    """Gives every leave of 2025 its periods, and then one school another period in every year."""
    holiday = call(OFFICE, "POST", "/holidays", {"first_day": "2025-01-07", "last_day": "2026-01-07"})[1]
    run_sql("""insert into leave_day select teacher_id, school_id, day + 1099, periods, reported_by
               from leave_day where day between '2022-01-04' and '2023-01-04'""")
    periods = [{"period": n, "starts": f"{7 + n:02}:00", "ends": f"{7 + n:02}:55"} for n in range(1, 8)]
    for request in (("DELETE", f"/holidays/{holiday['id']}"),
                    ("PUT", "/schools/1/schedules/2022-01-01", {"periods": periods})):
        began = time.time()
        assert call(OFFICE, *request)[0] == 204
        print(f"{request[0]} {request[1]}: {time.time() - began:.2f} s", flush=True)


def name_the_most_periods():
    """All that those leaves gained is uncovered, and everyone has a name of 200 characters."""
    run_sql("update account set name = rpad(id::text, 200, 'x')")
    closed = timed("POST", "/payrolls", {"last_day": "2026-01-31"})
    assert all(each["teacher_name"] == str(each["teacher_id"]).ljust(200, "x")
               for each in closed["report"]["uncovered"])
    assert timed("GET", f"/payrolls/{closed['payroll']['id']}") == closed


def show_the_most_runs():
    """One substitute covers all 5,000 teachers, and then has a year's excuse and new rates each day."""
    id = call(OFFICE, "POST", "/accounts", {"name": "substitute", "role": "substitute"})[1]["id"]
    run_sql(f"""
        insert into rates select date '2000-01-03' + n, 12000, 18000, 240, 10, 1000 from generate_series(0, 7999) n;
        insert into absence (teacher_id, school_id, day, period, reported_by)
          select id, school_id, date '2000-01-03' + id::int / 100 * 7, 1, id from account where role = 'teacher';
        insert into entry (substitute_id, teacher_id, school_id, day, period, starts, ends, status, decided_by)
          select {id}, teacher_id, school_id, day, 1, school_id, school_id + 1, 'confirmed', 6001 + school_id
          from absence where day < '2001-01-01';
        insert into excuse (substitute_id, first_day, last_day)
          select {id}, date '2001-01-01' + n, date '2002-01-01' + n from generate_series(0, 9499) n""")
    assert len(timed("GET", f"/accounts/{id}/runs")["runs"]) == 5000
    timed("GET", "/payrolls/preview?last_day=2025-01-16")


def print_peak_memory(server):
    print(*(line.strip() for line in open(f"/proc/{server.pid}/status") if line.startswith("VmHWM")))


def run(server):
    run_sql(HISTORY)
    first = timed("POST", "/payrolls", {"last_day": "2024-12-13"})
    assert timed("GET", f"/payrolls/{first['payroll']['id']}") == first
    timed("GET", "/payrolls/preview?last_day=2024-12-31")
    for path in ("/entries?status=pending", "/absences", "/pay-lines?first_day=2024-12-01",
                 "/excuses", "/accounts/5002/runs"):
        timed("GET", path)

    stop, statuses, renames = threading.Event(), collections.Counter(), collections.Counter()
    staff = [threading.Thread(target=keep_working, args=(n, stop, statuses)) for n in range(4)]
    staff.append(threading.Thread(target=keep_renaming, args=(stop, renames)))
    for each in staff:
        each.start()
    try:
        time.sleep(2)
        timed("POST", "/payrolls", {"last_day": "2024-12-31"})
        timed("POST", "/payrolls", {"last_day": "2025-01-15"})
    finally:
        stop.set()
        for each in staff:
            each.join()
    print("the secretaries' replies meanwhile:", dict(statuses), "and the renames':", dict(renames))
    assert set(statuses) == {204} and set(renames) == {200}
    show_the_most_runs()
    grow_leaves()
    print_peak_memory(server)
    name_the_most_periods()
    print_peak_memory(server)


@contextlib.contextmanager
def serving(program):
    with open(os.path.join(os.environ.get("DATA", "."), "server.log"), "w") as log:
        server = subprocess.Popen(
            [program], env={**os.environ, "ADMIN_TOKEN": OFFICE, "PORT": PORT}, stderr=log)
        try:
            for _ in range(100):
                try:
                    call(OFFICE, "GET", "/schools")
                    break
                except OSError:
                    time.sleep(0.1)
            yield server
        finally:
            server.terminate()
            server.wait()


if __name__ == "__main__":
    with serving(sys.argv[1]) as server:
        run(server)

"""The large district that the scripts here use.

It has 100 schools, 5,000 teachers and 1,000 substitutes, with three years of history. A script needs
psql and an empty database, so run it from the project's top, after a build:

    DATA=$(mktemp -d) kit/bin/with-database slow/large-district.py tmp/main
"""
import contextlib, os, sys
from datetime import date, timedelta

# The scripts import this module first, so that they can import test/service.py too.
sys.path.append(os.path.join(os.path.dirname(os.path.abspath(__file__)), "..", "test"))
import service
from service import OFFICE, ok, sql

# These are ids. The pay office has the first account.
SCHOOLS = range(1, 101)
TEACHERS = range(2, 5002)
SUBSTITUTES = range(TEACHERS.stop, TEACHERS.stop + 1000)
SECRETARIES = range(SUBSTITUTES.stop, SUBSTITUTES.stop + len(SCHOOLS))

AWAY_EACH_DAY = 250
PERIODS_A_DAY = 6
DAYS_OF_HISTORY = 3 * 52 * 7


def school_of(teacher_id):
    """Returns SQL, given the SQL for a teacher's id."""
    return f"1 + {teacher_id} % {len(SCHOOLS)}"


def secretary_of(school_id):
    """Returns SQL, given the SQL for a school's id."""
    return f"{SECRETARIES.start} + ({school_id} - {SCHOOLS.start})"


def teachers_at(school_id):
    return [id for id in TEACHERS if 1 + id % len(SCHOOLS) == school_id]


# Each absent teacher has a substitute. They change teachers every two weeks, and a day in twelve is
# missed, so some runs are long-term and some aren't. Half of the missed days are excused.
HISTORY = f"""
insert into school (name) select 'school ' || n from generate_series(1, {len(SCHOOLS)}) n;
insert into bell
  select id, '2022-01-01', n, 420 + 60 * n, 475 + 60 * n from school, generate_series(1, {PERIODS_A_DAY}) n;
insert into account (name, role, school_id)
  select 'teacher', 'teacher', {school_of("n")} from generate_series({TEACHERS[0]}, {TEACHERS[-1]}) n;
insert into account (name, role) select 'substitute', 'substitute' from generate_series(1, {len(SUBSTITUTES)});
insert into account (name, role, school_id)
  select 'secretary', 'secretary', n from generate_series(1, {len(SCHOOLS)}) n;
insert into rates values ('2022-01-01', 12000, 18000, 240, 10);
create temp table job as
  select date '2022-01-03' + d as day,
    {TEACHERS.start} + (d / 14 * {AWAY_EACH_DAY} + n) % {len(TEACHERS)} as teacher_id,
    {SUBSTITUTES.start} + (d / 14 * {AWAY_EACH_DAY} + n) % {len(SUBSTITUTES)} as substitute_id, period, d + n as mix
  from generate_series(0, {DAYS_OF_HISTORY - 1}) d, generate_series(0, {AWAY_EACH_DAY - 1}) n,
    generate_series(1, {PERIODS_A_DAY}) period
  where d % 7 < 5;
insert into absence (teacher_id, school_id, day, period, reported_by)
  select teacher_id, {school_of("teacher_id")}, day, period, teacher_id from job;
insert into leave_day (teacher_id, school_id, day, periods, reported_by)
  select teacher_id, {school_of("teacher_id")}, day, array(select generate_series(0, 30)), teacher_id
  from job where period = 1;
insert into entry (substitute_id, teacher_id, school_id, day, period, starts, ends, status, decided_by)
  select substitute_id, teacher_id, {school_of("teacher_id")}, day, period, 420 + 60 * period,
    475 + 60 * period, case when day >= '2024-12-16' and mix % 2 = 0 then 'pending' else 'confirmed' end,
    {secretary_of(school_of("teacher_id"))}
  from job where mix % 12 <> 1;
insert into excuse (substitute_id, first_day, last_day)
  select substitute_id, day, day from job where mix % 24 = 1 and period = 1;
analyze account, absence, entry, excuse
"""

WEEKDAYS_OF_HOLIDAY = 262


def add_holiday_over_leaves(tuesday):
    """Adds the longest holiday, with the history's first year of leaves copied into it. Those have no
    absences until it's removed. Returns its id."""
    first_day, year = date.fromisoformat(tuesday), timedelta(365)
    copied = date(2022, 1, 4)
    assert first_day.weekday() == copied.weekday()
    holiday = ok(OFFICE, "POST", "/holidays", {"first_day": tuesday, "last_day": str(first_day + year)})
    sql(f"""insert into leave_day select teacher_id, school_id, day + {(first_day - copied).days}, periods, reported_by
            from leave_day where day between '{copied}' and '{copied + year}'""")
    return holiday["id"]


def schedule_with_another_period(minutes):
    return {"periods": [{"period": n, "starts": f"{7 + n:02}:00", "ends": f"{7 + n:02}:{minutes}"}
                        for n in range(1, PERIODS_A_DAY + 2)]}


@contextlib.contextmanager
def serving(program):
    """Like service.serving, with the district's history in the database."""
    service.timeout = 700  # Longer than any route's time limit.
    with service.serving(program, log_folder=os.environ.get("DATA", ".")) as server:
        sql(HISTORY)
        yield server

#!/usr/bin/env python3
"""Makes the large district's longest changes while someone goes on writing. All have to succeed.

Run it as large-district.py says:

    DATA=$(mktemp -d) kit/bin/with-database slow/long-changes.py tmp/main
"""
import importlib, sys, time
from concurrent.futures import ThreadPoolExecutor, wait

sys.dont_write_bytecode = True
district = importlib.import_module("large-district")
OFFICE, call, run_sql = district.OFFICE, district.call, district.run_sql


def new_token(id):
    status, reply = call(OFFICE, "POST", f"/accounts/{id}/token")
    assert status == 201, (status, reply)
    return reply["token"]


def close(last_day):
    return call(OFFICE, "POST", "/payrolls", {"last_day": last_day})


def beside(what, change, expected, write, every):
    """Calls write(0), write(1) and so on at that interval until the change ends, without waiting
    for one before the next. Returns the change's reply, and what each write returned."""
    def timed(n):
        began = time.time()
        return write(n), time.time() - began

    with ThreadPoolExecutor(400) as pool:
        began, changing, writes = time.time(), pool.submit(change), []
        while not wait([changing], every).done:
            writes.append(pool.submit(timed, len(writes)))
        took = time.time() - began
    (status, reply), writes = changing.result(), [each.result() for each in writes]
    print(f"{what}: {status} in {took:.1f} s, beside {len(writes)} writes of up to",
          f"{max(seconds for _, seconds in writes):.1f} s", flush=True)
    assert status == expected, reply
    return reply, [result for result, _ in writes]


def close_beside_token_changes():
    assert close("2024-11-11")[0] == 201
    for method, expected, last_day in (("DELETE", 204, "2024-11-18"), ("POST", 201, "2024-11-25")):
        preview = call(OFFICE, "GET", f"/payrolls/preview?last_day={last_day}")[1]
        people = [(each["substitute_id"], new_token(each["substitute_id"])) for each in preview["totals"]]

        def change_token(n):
            id, old = people[n]
            status, reply = call(OFFICE, method, f"/accounts/{id}/token")
            assert status == expected and call(old, "GET", "/schools")[0] == 401
            assert method == "DELETE" or call(reply["token"], "GET", "/schools")[0] == 200

        closed, _ = beside(f"a close, with {method} on tokens", lambda: close(last_day), 201, change_token, every=2)
        assert closed["report"] == preview


with district.serving(sys.argv[1]):
    run_sql(district.HISTORY)
    close_beside_token_changes()

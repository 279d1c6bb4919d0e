#!/usr/bin/env python3
"""Checks the built server for what a simulation can't show: real sockets, files and sizes.

It starts in an empty folder, with the program's path in PROGRAM and a free port in PORT and URL.
"""
import csv
import io
import json
import os
import random
import subprocess
import urllib.error
import urllib.request

MAX_ROWS = 50_000
ADMIN = {"name": "a" * 64, "password": "a long password"}


def start():
    env = {**os.environ, "ADMIN_NAME": ADMIN["name"], "ADMIN_PASSWORD": ADMIN["password"]}
    server = subprocess.Popen([os.environ["PROGRAM"]], env=env, stdout=subprocess.PIPE)
    assert server.stdout.readline(), "the server didn't start"
    return server


def call(method, path, token=None, body=None, content_type="application/json"):
    headers = {"Content-Type": content_type}
    if token:
        headers["Authorization"] = f"Bearer {token}"
    if isinstance(body, dict):
        body = json.dumps(body).encode()
    request = urllib.request.Request(os.environ["URL"] + path, body, headers, method=method)
    try:
        with urllib.request.urlopen(request, timeout=120) as reply:
            return reply.status, reply.read()
    except urllib.error.HTTPError as refusal:
        return refusal.code, refusal.read()


def ok(reply):
    status, body = reply
    assert status in (200, 201), reply
    return json.loads(body)


def upload(token, register_rows, desk_rows):
    body = ""
    for field, rows in (("class_register", register_rows), ("front_desk", desk_rows)):
        body += f'--edge\r\nContent-Disposition: form-data; name="{field}"; filename="a.csv"\r\n\r\n'
        body += "student,date,period,status,arrival\n" + "".join(rows) + "\r\n"
    body += "--edge--\r\n"
    return call("POST", "/uploads", token, body.encode(), "multipart/form-data; boundary=edge")


def slot(number):
    """A student-period with the longest names that are allowed."""
    return [f"{number // 100:0100}", "2027-01-07", f"{number % 100:032}"]


def late_rows(numbers, arrival):
    return [",".join(slot(number)) + f",late,{arrival}\n" for number in numbers]


def present_rows(numbers):
    return [",".join(slot(number)) + ",present,08:09\n" for number in numbers]


def all_periods_of(number):
    """Names all 100 records of one student, for a ruling or a withdrawal."""
    student, date, _ = slot(number)
    return {"student": student, "date": date, "periods": [slot(n)[2] for n in range(100)]}


def merged_file(token):
    status, body = call("GET", "/register.csv", token)
    assert status == 200, body
    return list(csv.reader(io.StringIO(body.decode("utf-8-sig"))))[1:]


server = start()
try:
    admin = ok(call("POST", "/login", body=ADMIN))["token"]
    key = ok(call("POST", "/keys", admin, {"label": "nightly", "password": ADMIN["password"]}))["key"]
    periods = [{"name": f"{n:032}", "start": "08:00"} for n in range(100)]
    ok(call("PUT", "/schedules/2027-01-01", admin, {"periods": periods}))

    # The largest upload, with no student-period in both files. Then the same with the files swapped,
    # which changes every record and puts it in conflict.
    first, second = range(MAX_ROWS), range(MAX_ROWS, 2 * MAX_ROWS)
    summary = ok(upload(key, late_rows(first, "08:20"), late_rows(second, "08:20")))
    assert summary == {"records": 2 * MAX_ROWS, "conflicts": 0, "lapsed": 0, "lapsed_records": []}, summary
    summary = ok(upload(key, late_rows(second, "08:07"), late_rows(first, "08:07")))
    assert summary == {"records": 2 * MAX_ROWS, "conflicts": 2 * MAX_ROWS, "lapsed": 0, "lapsed_records": []}, summary
    assert upload(key, late_rows(range(MAX_ROWS + 1), "08:01"), [])[0] == 422

    # The largest cell, whose date and status come after ten million other pieces.
    cell = '"' + "a,a\n" * (5 * 2**20 - 200) + '2027-01-07,excused"'
    status, body = upload(key, [], [f"s1,2027-01-07,1,absent,{cell}\n"])
    assert status == 422 and "stray quote" in json.loads(body)["problems"][0]["message"], body

    server.kill()
    server.wait()
    server = start()
    assert ok(call("GET", "/schedules", admin))["schedules"][0]["periods"] == periods
    assert merged_file(key) == [slot(n) + ["late", "08:07", "7"] for n in range(2 * MAX_ROWS)]
    for path in ("/register", "/conflicts"):
        assert len(ok(call("GET", f"{path}?limit=1000", admin))["records"]) == 1000

    # Every record needs a person, until the systems agree. Then each gets the longest ruling.
    assert ok(upload(key, present_rows(first), present_rows(second)))["conflicts"] == 2 * MAX_ROWS
    assert ok(upload(key, present_rows(second), present_rows(first)))["conflicts"] == 0
    ruling = {"status": "late", "arrival": "08:03", "reason": "r" * 200}
    for number in range(0, 2 * MAX_ROWS, 100):
        assert len(ok(call("POST", "/rulings", admin, all_periods_of(number) | ruling))["records"]) == 100
    assert merged_file(key) == [slot(n) + ["late", "08:03", "3"] for n in range(2 * MAX_ROWS)]
    assert ok(call("GET", "/unsettled", admin))["records"] == []

    # The heaviest upload makes them all lapse, and puts every record in both indexes. Its rows are
    # shuffled, so that the reply's list takes the most sorting.
    rows = [random.Random(1).sample(late_rows(numbers, "08:20"), MAX_ROWS) for numbers in (first, second)]
    summary = ok(upload(key, *rows))
    listed = summary.pop("lapsed_records")
    assert summary == {"records": 2 * MAX_ROWS, "conflicts": 2 * MAX_ROWS, "lapsed": 2 * MAX_ROWS}, summary
    earliest = ok(call("GET", "/unsettled?limit=100", admin))["records"]
    assert listed == [record | {"ruling": record["ruling"] | {"reason": None}} for record in earliest]
    for path in ("/register", "/conflicts", "/unsettled"):
        assert len(ok(call("GET", f"{path}?limit=1000", admin))["records"]) == 1000
        assert len(ok(call("GET", f"{path}?student={slot(MAX_ROWS)[0]}", admin))["records"]) == 100
    assert call("POST", "/rulings/withdraw", admin, all_periods_of(0))[0] == 204

    # The day is full. It takes no more records, and the admin can still delete it.
    more = late_rows(range(2 * MAX_ROWS, 4 * MAX_ROWS), "08:07")
    assert upload(key, more[:MAX_ROWS], more[MAX_ROWS:])[0] == 409
    assert upload(key, more[:1], [])[0] == 409
    deleted = call("DELETE", "/register/2027-01-07", admin)
    assert deleted[0] == 204, deleted
    assert merged_file(key) == []
    for path in ("/conflicts", "/unsettled"):
        assert ok(call("GET", path, admin))["records"] == []

    server.terminate()
    assert server.wait(30) == 0, "the server didn't stop cleanly"
finally:
    server.kill()

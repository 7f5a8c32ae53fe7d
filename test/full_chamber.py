#!/usr/bin/env python3
"""Takes a full chamber through a division, on two copies of the built server.

It needs the program's path in PROGRAM, a free port in PORT and an empty database in DATABASE_URL.
MEMBERS sets the chamber's size. The names and the question are as long as they may be.
"""
import contextlib
import csv
import email
import email.policy
import http.client
import io
import itertools
import json
import os
import queue
import re
import socket
import socketserver
import subprocess
import threading
import time
from collections import defaultdict
from concurrent.futures import ThreadPoolExecutor
from datetime import datetime, timedelta

MEMBERS = int(os.environ.get("MEMBERS", 650))
PORTS = [int(os.environ["PORT"]), int(os.environ["PORT"]) + 1]
PASSWORD = "a password for this test"
QUESTION = "🏛" * 10_000
SIDES = {"aye": "ayes", "no": "noes", "abstain": "abstentions"}

inboxes = defaultdict(queue.Queue)


class Relay(socketserver.StreamRequestHandler):
    """Speaks just enough SMTP to put each mail in its recipient's inbox."""

    def handle(self):
        self.wfile.write(b"220 ready\r\n")
        for line in self.rfile:
            if line.startswith(b"QUIT"):
                return self.wfile.write(b"221 bye\r\n")
            if line.startswith(b"DATA"):
                self.wfile.write(b"354 go on\r\n")
                raw = b"".join(iter(self.rfile.readline, b".\r\n"))
                mail = email.message_from_bytes(raw, policy=email.policy.default)
                inboxes[str(mail["to"])].put(mail.get_content())
            self.wfile.write(b"250 ok\r\n")


class RelayServer(socketserver.ThreadingTCPServer):
    daemon_threads = True
    request_queue_size = 64


def start(port, relay_port):
    settings = {
        "PORT": str(port),
        "SMTP": f"127.0.0.1:{relay_port}",
        "MAIL_FROM": "divisions@chamber.example",
        "CLERK_EMAIL": "clerk@chamber.example",
        "CLERK_PASSWORD": PASSWORD,
    }
    with open(f"server-{port}.log", "ab") as log:
        server = subprocess.Popen([os.environ["PROGRAM"]], env={**os.environ, **settings}, stderr=log)
    while server.poll() is None:
        try:
            socket.create_connection(("127.0.0.1", port)).close()
            return server
        except ConnectionRefusedError:
            time.sleep(0.05)
    raise AssertionError("the server didn't start: " + open(f"server-{port}.log").read())


def read_logs():
    return "".join(open(f"server-{port}.log").read() for port in PORTS)


def send(method, path, body, token, copy):
    """Returns the reply's status and text."""
    headers = {"Content-Type": "application/json"}
    if token:
        headers["Authorization"] = f"Bearer {token}"
    connection = http.client.HTTPConnection("127.0.0.1", PORTS[copy % 2], timeout=90)
    connection.request(method, path, None if body is None else json.dumps(body), headers)
    response = connection.getresponse()
    text = response.read().decode("utf-8-sig")
    connection.close()
    return response.status, text


def call(method, path, body=None, token=None, status=200, copy=0):
    answered, text = send(method, path, body, token, copy)
    assert answered == status, (method, path, answered, text)
    return json.loads(text) if text.startswith("{") else text


def at_once(label, work, items, clients=32):
    started = time.time()
    with ThreadPoolExecutor(clients) as pool:
        results = list(pool.map(work, items))
    print(f"{label}: {len(results)} in {time.time() - started:.1f} s", flush=True)
    return results


def join(clerk, number, role="member"):
    address, name = f"{role}{number}@chamber.example", f"{number:05} ".ljust(200, "é")
    inbox = inboxes[address]
    call("POST", "/people", {"name": name, "email": address, "role": role}, clerk, 201)
    call("POST", "/join/code", {"email": address}, status=202)
    code = inbox.get(timeout=60).split()[0]
    form = {"email": address, "code": code, "password": PASSWORD}
    return call("POST", "/join", form, status=201, copy=number)


def time_of(text):
    return datetime.fromisoformat(text.replace("Z", "+00:00"))


def open_division(clerk, seconds, **more):
    """Returns the division's path, and when its window closes."""
    body = {"question": QUESTION, "window_seconds": seconds, **more}
    division = call("POST", "/divisions", body, clerk, 201)
    return f"/divisions/{division['id']}", time_of(division["closes_at"]).timestamp()


def hold_lock(statement):
    """Returns a psql session that holds the lock which the statement takes."""
    command = ["psql", "-qXtA", "-v", "ON_ERROR_STOP=1", os.environ["DATABASE_URL"]]
    session = subprocess.Popen(command, stdin=subprocess.PIPE, stdout=subprocess.PIPE, text=True)
    session.stdin.write(f"begin; {statement}; select 'held';\n")
    session.stdin.flush()
    assert session.stdout.readline().strip() == "held"
    return session


def check_full_division(clerk, teller, members):
    """Every member votes remotely, while every third is recorded otherwise and the window changes."""
    path, closes_at = open_division(clerk, 3_600)
    opened_at = closes_at - 3_600
    sides = list(SIDES)
    actions, expected = [], {}
    for number, member in enumerate(members):
        remote = sides[number % 7 % 3]
        actions.append(("PUT", f"{path}/vote", {"side": remote}, member["token"], 200, number))
        expected[member["id"]] = (remote, "remotely")
        if number % 3 == 0:
            lobby = "no" if remote == "aye" else "aye"
            record = f"{path}/lobby-votes/{member['id']}"
            actions.append(("PUT", record, {"side": lobby}, teller, 204, number + 1))
            expected[member["id"]] = (lobby, "in person")
        if number % 50 == 0:
            actions.append(("PATCH", path, {"window_seconds": 604_800 - number}, clerk, 200, number // 50))
    at_once("votes", lambda action: call(*action), actions, clients=200)
    assert len(call("GET", f"{path}/remote-votes", token=clerk)["items"]) == len(members)

    seconds = int(time.time() - opened_at) + 1
    call("PATCH", path, {"window_seconds": seconds}, clerk)
    time.sleep(max(opened_at + seconds - time.time(), 0) + 0.1)
    [totals] = at_once("publications", lambda _: call("POST", f"{path}/result", None, clerk, 201), [0])

    result = call("GET", f"{path}/result", copy=1)
    for side, field in SIDES.items():
        ids = [id for id, vote in expected.items() if vote[0] == side]
        assert [listed["member_id"] for listed in result[field]["members"]] == ids
        assert result[field]["total"] == totals[field] == len(ids)

    [sheet] = at_once("sheets", lambda _: call("GET", f"{path}/result.csv"), [0])
    rows = list(csv.reader(io.StringIO(sheet)))
    assert rows[1][1] == QUESTION and len(rows) == 8 + len(members)
    assert {int(id): (side, manner) for side, _, id, manner in rows[8:]} == expected
    return path, sheet


def check_certified_division(clerk, tellers, members):
    """Every member is recorded, which ends the first certificates, and the tellers certify again."""
    terms = {"majority": "absolute", "quorum": len(members), "certificates": len(tellers)}
    path, closes_at = open_division(clerk, 1, terms=terms)
    time.sleep(max(closes_at - time.time(), 0) + 0.1)
    figures = {"ayes": len(members) // 2 + 1, "noes": (len(members) - 1) // 2, "abstentions": 0}
    nobody = dict.fromkeys(figures, 0)

    def certify(number, counted):
        return send("PUT", f"{path}/certificate", counted, tellers[number % len(tellers)], number)[0]

    def record(number):
        side = "aye" if number < figures["ayes"] else "no"
        teller = tellers[number % len(tellers)]
        call("PUT", f"{path}/lobby-votes/{members[number]['id']}", {"side": side}, teller, 204, number)

    assert all(certify(number, nobody) == 204 for number in range(len(tellers)))
    at_once("records", record, range(len(members)))
    assert call("POST", f"{path}/result", None, clerk, 409)["code"] == "uncertified"
    assert set(at_once("certificates", lambda number: certify(number, figures), range(16))) == {204}

    [count] = at_once("counts", lambda _: call("GET", f"{path}/count", token=clerk), [0])
    [published] = at_once("publications", lambda _: call("POST", f"{path}/result", None, clerk, 201), [0])
    assert count == published == {**figures, "outcome": "carried"}
    result = call("GET", f"{path}/result", copy=1)
    assert result["seats"] == len(members) and len(result["certified_by"]) == len(tellers)
    sheet = call("GET", f"{path}/result.csv")
    assert len(list(csv.reader(io.StringIO(sheet)))) == 12 + len(tellers) + len(members)
    return path, sheet


def check_longer_window(clerk, member):
    """Returns the division's path, and how it's shown after the change."""
    path, _ = open_division(clerk, 3_600)
    longer = call("PATCH", path, {"window_seconds": 7_200}, clerk)
    assert (time_of(longer["closes_at"]) - time_of(longer["opened_at"])).total_seconds() == 7_200
    assert call("GET", path, copy=1) == longer

    time.sleep(1)
    call("PUT", f"{path}/vote", {"side": "no"}, member["token"], copy=1)
    assert call("PATCH", path, {"window_seconds": 1}, clerk, 409)["code"] == "voted_later"
    return path, longer


def check_vote_that_waits_past_the_close(clerk, member):
    path, closes_at = open_division(clerk, 3)
    holder = hold_lock("select from division order by id desc limit 1 for update")
    with ThreadPoolExecutor(1) as pool:
        late = pool.submit(call, "PUT", f"{path}/vote", {"side": "aye"}, member["token"], 409)
        time.sleep(max(closes_at - time.time(), 0) + 0.2)
        holder.communicate("commit;")
        assert late.result()["code"] == "window_closed"


def check_count_that_waits_for_a_vote(clerk, member):
    """The vote has its turn on one copy before the close, and is saved after the other's count begins."""
    path, closes_at = open_division(clerk, 3)
    holder = hold_lock("lock table remote_vote in share mode")
    with ThreadPoolExecutor(2) as pool:
        slow = pool.submit(call, "PUT", f"{path}/vote", {"side": "no"}, member["token"])
        time.sleep(max(closes_at - time.time(), 0) + 0.2)
        count = pool.submit(call, "GET", f"{path}/count", token=clerk, copy=1)
        time.sleep(0.5)
        holder.communicate("commit;")
        assert slow.result()["remote"] == "no"
        assert count.result() == {"ayes": 0, "noes": 1, "abstentions": 0}


def check_address_that_changes_during_a_flood(clerk, person, method, path, body, listing):
    """The old sign-in writes without a pause on both copies, and mustn't hold the clerk off."""
    give_up_at = time.time() + 40

    def write_until_refused(number):
        while time.time() < give_up_at:
            status, _ = send(method, path, body(number), person["token"], number)
            if status != 200:
                return status

    with ThreadPoolExecutor(12) as pool:
        refusals = pool.map(write_until_refused, range(12))
        time.sleep(0.5)
        change = {"email": f"heir{person['id']}@chamber.example"}
        at_once("addresses", lambda _: call("PATCH", f"/people/{person['id']}", change, clerk), [0])
        written = call("GET", listing, token=clerk)
        assert set(refusals) <= {401, 403}
    assert call("GET", listing, token=clerk) == written


def check_new_addresses(clerk, member):
    path, _ = open_division(clerk, 120)
    vote = lambda number: {"side": list(SIDES)[number % 3]}
    check_address_that_changes_during_a_flood(
        clerk, member, "PUT", f"{path}/vote", vote, f"{path}/remote-votes")
    rename = lambda number: {"name": f"Clerk {number}"}
    check_address_that_changes_during_a_flood(
        clerk, join(clerk, 0, "clerk"), "PATCH", "/people/1", rename, "/people")
    assert "deadlock" not in read_logs() and "logged late" not in read_logs()


def logged_closes(path):
    """Returns the closes that either copy has logged the division as being moved to."""
    pattern = rf"moved the close of division {path.split('/')[-1]} from \S+ to (\S+)"
    return {time_of(close) for close in re.findall(pattern, read_logs())}


def check_log_through_kills(clerk, restart):
    """A window grows a second at a time, on a copy that's killed again and again."""
    path, _ = open_division(clerk, 3_600)
    first_close = time_of(call("GET", path)["closes_at"])

    def seconds_added():
        return int((time_of(call("GET", path, copy=1)["closes_at"]) - first_close).total_seconds())

    def lengthen_until_killed():
        with contextlib.suppress(OSError, http.client.HTTPException):
            for added in itertools.count(seconds_added() + 1):
                call("PATCH", path, {"window_seconds": 3_600 + added}, clerk)

    with ThreadPoolExecutor(1) as pool:
        for number in range(10):
            stream = pool.submit(lengthen_until_killed)
            time.sleep(0.1 + number / 100)
            restart(0, meanwhile=stream.result)

    saved = {first_close + timedelta(seconds=added + 1) for added in range(seconds_added())}
    give_up_at = time.time() + 60
    while logged_closes(path) != saved and time.time() < give_up_at:
        time.sleep(0.2)
    assert saved and logged_closes(path) == saved


def main():
    relay = RelayServer(("127.0.0.1", 0), Relay)
    threading.Thread(target=relay.serve_forever, daemon=True).start()
    servers = []

    def restart(copy, meanwhile=lambda: None):
        servers[copy].kill()
        servers[copy].wait()
        meanwhile()
        servers[copy] = start(PORTS[copy], relay.server_address[1])

    try:
        for port in PORTS:
            servers.append(start(port, relay.server_address[1]))
        clerk = call("POST", "/login", {"email": "clerk@chamber.example", "password": PASSWORD})["token"]
        tellers = [join(clerk, number, "teller")["token"] for number in range(4)]
        members = at_once("joins", lambda number: join(clerk, number), range(MEMBERS))
        sheets = [
            check_full_division(clerk, tellers[0], members),
            check_certified_division(clerk, tellers, members),
        ]
        moved_path, moved = check_longer_window(clerk, members[0])
        check_vote_that_waits_past_the_close(clerk, members[0])
        check_count_that_waits_for_a_vote(clerk, members[0])
        check_new_addresses(clerk, members[0])
        check_log_through_kills(clerk, restart)

        for copy in range(len(PORTS)):
            restart(copy)
            assert call("GET", moved_path, copy=copy) == moved
        for path, sheet in sheets:
            assert call("GET", f"{path}/result.csv") == sheet
    finally:
        for server in servers:
            server.kill()
            server.wait()


main()

#!/usr/bin/env python3
"""Runs a large contest through the built server, and checks its standings after a restart.

Every station logs every other as often as it may, all in one minute, which is the most work that
they can give the pairing. One more fills its log with stations that took no part, and another
does the same, replaces all of it by an upload, and withdraws.
"""
import http.client, itertools, json, os, re, subprocess, time

STATIONS, REPEATS, MAX_ENTRIES = 30, 20, 1000
PASSWORD = "a-long-password"
LEFT = [{"call": "W2GO", "operator": "W2GO"}]


def start_server():
    settings = dict(os.environ, SMTP="log", ADMIN_EMAIL="admin@example.com", ADMIN_PASSWORD=PASSWORD)
    output = open("server.log", "a")
    server = subprocess.Popen([os.environ["PROGRAM"]], env=settings, stdout=output, stderr=output)
    wait_for("the server to start", is_serving)
    return server


def is_serving():
    try:
        Client().connection.connect()
        return True
    except OSError:
        return False


def wait_for(what, find):
    for _ in range(600):
        if found := find():
            return found
        time.sleep(0.05)
    raise SystemExit(f"Gave up waiting for {what}.")


class Client:
    def __init__(self):
        self.connection = http.client.HTTPConnection("127.0.0.1", int(os.environ["PORT"]), timeout=60)
        self.headers = {"content-type": "application/json", "origin": os.environ["URL"]}

    def send(self, export, expected_status=200, **arguments):
        self.connection.request("POST", f"/_calls/{export}", json.dumps(arguments), self.headers)
        reply = self.connection.getresponse()
        body = reply.read()
        assert reply.status == expected_status, (export, reply.status, body)
        if cookie := reply.getheader("set-cookie"):
            self.headers["cookie"] = cookie.split(";")[0]
        return json.loads(body)

    def log(self, call, sent, heard, expected_status=200, **more):
        typed = {"call": call, "sent": sent, "heard": heard, "time": "19:30"}
        return self.send("logs/add", expected_status, contest_id=1, typed=typed, **more)


def signed_in(email):
    client = Client()
    client.send("account/sign_in", email=email, password=PASSWORD)
    return client


def mailed_links():
    with open("server.log") as log:
        return re.findall(r"/reset#([\w.-]+)", log.read())


def entered(admin, call):
    email, count = f"{call.lower()}@example.com", len(mailed_links())
    admin.send("people/invite", name=call, email=email, role="operator")
    code = wait_for("an invitation", lambda: mailed_links()[count:])[0]
    Client().send("reset/set_password", code=code, password=PASSWORD)
    operator = signed_in(email)
    operator.send("stations/enter", contest_id=1, call=call)
    operator.send("stations/set_finished", contest_id=1, is_finished=True)
    return operator


def fill_log(operator):
    for serial in range(1, MAX_ENTRIES):
        operator.log(f"N{serial}X", sent=serial, heard=1)
    for _ in range(2):  # The second try finds the log full, and still succeeds.
        operator.log("N1Z", sent=MAX_ENTRIES, heard=1, first_press="2020-01-01T19:30:00Z")
    refusal = operator.log("N0X", sent=1, heard=1, expected_status=400)
    assert refusal["message"] == "Your log is full, with 1,000 entries.", refusal


def replace_log(operator):
    seen = operator.send("log_uploads/snapshot", contest_id=1)["log"]
    added = [
        {"at": "2020-01-01T19:30:00.000Z", "worked": f"VP2E/W{10 + i % 50}W/M", "sent": 9999 - i, "heard": 9999}
        for i in range(MAX_ENTRIES)
    ]
    change, began = {"added": added, "removed": [it["number"] for it in seen["entries"]]}, time.monotonic()
    operator.send("log_uploads/confirm", contest_id=1, seen=seen, change=change)
    print(f"Replacing a full log took {time.monotonic() - began:.2f} s.")
    refusal = operator.send("log_uploads/confirm", 400, contest_id=1, seen=seen, change=change)
    assert refusal["code"] == "changed_elsewhere", refusal
    assert [it["entry"] for it in operator.send("log_uploads/own_log", contest_id=1)["entries"]] == added[::-1]


def play_contest():
    admin = signed_in("admin@example.com")
    hours = {"starts": "2020-01-01T19:00:00Z", "ends": "2020-01-01T21:00:00Z"}
    admin.send("manage/announce", details={"title": "Large", **hours})

    for i in range(STATIONS):
        operator = entered(admin, f"K{i}A")
        others = [j for j in range(STATIONS) if j != i]
        for j, repeat in itertools.product(others, range(REPEATS)):
            operator.log(f"K{j}A", sent=j * REPEATS + repeat + 1, heard=i * REPEATS + repeat + 1)

    fill_log(entered(admin, "W1AW"))
    leaver = entered(admin, "W2GO")
    fill_log(leaver)
    replace_log(leaver)
    leaver.send("stations/withdraw", contest_id=1)

    admin, began = signed_in("admin@example.com"), time.monotonic()
    contest = admin.send("contests/one", id=1)
    admin.send("closing/close", seen={"contest": contest, "unfinished": [], "left": LEFT})
    print(f"Closing took {time.monotonic() - began:.2f} s.")


def check_results():
    admin = signed_in("admin@example.com")
    standings = [row["standing"] for row in admin.send("results/standings", contest_id=1)]
    found = [(it["place"], it["tally"]["scored"], it["tally"]["repeated"]) for it in standings]
    winner = (1, STATIONS - 1, (STATIONS - 1) * (REPEATS - 1))
    assert found == [winner] * STATIONS + [(STATIONS + 1, 0, 0)], found
    assert len(admin.send("results/report", contest_id=1, call="W1AW")["log"]) == MAX_ENTRIES
    assert len(admin.send("results/grid", contest_id=1)) == 30
    assert [it["station"] for it in admin.send("departures/list", contest_id=1)] == LEFT


for step in [play_contest, check_results]:
    server = start_server()
    try:
        step()
    finally:
        server.kill()
        server.wait()

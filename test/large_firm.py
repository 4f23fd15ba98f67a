#!/usr/bin/env python3
"""Fills the built server with a large firm's yards, reviews and runs, restarts it, and checks its
answers against a plain model."""
import datetime
import http.client
import json
import os
import random
import re
import subprocess
import time
from concurrent.futures import ThreadPoolExecutor

YARDS, REVIEWS, REVIEWS_OF_BUSIEST = 1000, 8000, 1000
COMING_RUNS, EARLIER_RUNS = 200, 20000
RENAMES = 200  # of the busiest yard
YARDS_A_DAY, REVIEWS_A_DAY, RUNS_A_DAY = 500, 100, 500  # for each account
TODAY = datetime.date(2027, 3, 1)  # the reader's
PASSWORD = "a-password"


def start():
    settings = {"SMTP": "log", "ADMIN_EMAIL": "admin@example.com", "ADMIN_PASSWORD": PASSWORD}
    with open("server.log", "w") as log:
        server = subprocess.Popen([os.environ["PROGRAM"]], env=os.environ | settings, stdout=log, stderr=log)
    try:
        wait_for_log(r"listening on")
    except BaseException:
        server.kill()
        raise
    return server


def wait_for_log(pattern):
    for _ in range(600):
        with open("server.log") as log:
            if found := re.search(pattern, log.read()):
                return found
        time.sleep(0.1)
    raise SystemExit(f"the server never logged {pattern}")


def post(cookie, name, arguments, status=200):
    connection = http.client.HTTPConnection("127.0.0.1", int(os.environ["PORT"]), timeout=60)
    headers = {"content-type": "application/json", "cookie": cookie}
    connection.request("POST", f"/_calls/{name}", json.dumps(arguments), headers)
    reply = connection.getresponse()
    body = reply.read()
    connection.close()
    assert reply.status == status, (name, reply.status, body)
    return reply, json.loads(body)


def call(cookie, name, /, **arguments):
    return post(cookie, name, arguments)[1]


def sign_in(email):
    reply, _ = post("", "account/sign_in", {"email": email, "password": PASSWORD})
    return "; ".join(cookie.split(";")[0] for cookie in reply.headers.get_all("set-cookie"))


def new_people(role, count):
    admin = sign_in("admin@example.com")
    emails = [f"{role}{n}@example.com" for n in range(count)]
    for email in emails:
        call(admin, "people/invite", name="Ann", email=email, role=role)
    for email in emails:
        code = wait_for_log(rf"(?s){email}.*?/reset#([\w.-]+)")[1]
        call("", "reset/set_password", code=code, password=PASSWORD)
    return [sign_in(email) for email in emails]


def random_visit():
    length = random.randint(32, 76) / 4
    rating = "easy" if length + random.uniform(-2, 2) < 14 else "difficult"
    light = random.choice(["daylight", "dark"])
    return {"length": length, "light": light, "rating": rating, "day": "2024-01-01", "note": "é" * 1000}


def expected(visits, length, light):
    vouching = [v for v in visits if v["rating"] == "easy" and v["length"] >= length and v["light"] in (light, "dark")]
    warning = [v for v in visits if v["rating"] == "difficult" and v["length"] <= length and v["light"] in (light, "daylight")]
    verdict = ("disputed" if warning else "easy") if vouching else ("difficult" if warning else "unknown")
    return verdict, len(vouching) + len(warning)


def fill(drivers):
    def add_yard(n):
        return call(drivers[n // YARDS_A_DAY], "yards/add", details={"name": f"Yard {n}"})

    def add_review(n):
        yard_id, visit = reviews[n]
        call(drivers[n // REVIEWS_A_DAY], "reviews/add", chosen=listings[yard_id], visit=visit)

    with ThreadPoolExecutor(8) as pool:
        ids = list(pool.map(add_yard, range(YARDS)))
        listings = {yard_id: {"id": yard_id, "name": f"Yard {n}", "address": ""} for n, yard_id in enumerate(ids)}
        reviews = [(ids[0] if n < REVIEWS_OF_BUSIEST else random.choice(ids), random_visit()) for n in range(REVIEWS)]
        list(pool.map(add_review, range(REVIEWS)))
    visits = {yard_id: [] for yard_id in ids}
    for yard_id, visit in reviews:
        visits[yard_id].append(visit)
    return visits


def plan_runs(dispatchers, yard_ids):
    """Gives each run 20 drops, the first at the busiest yard, and approves those that are coming."""
    driver_ids = [driver["id"] for driver in call(dispatchers[0], "runs/drivers")]
    plans = [{
        "name": f"Run {n:05}",
        "day": str(TODAY + datetime.timedelta(n % 7 if n < COMING_RUNS else -random.randint(1, 700))),
        "length": random.choice([8, 12, 16.5]),
        "driver_id": random.choice(driver_ids),
        "drops": [{"yard_id": yard_id, "light": random.choice(["daylight", "dark"])}
                  for yard_id in yard_ids[:1] + random.choices(yard_ids, k=19)],
    } for n in range(COMING_RUNS + EARLIER_RUNS)]

    def add_run(n):
        dispatcher = dispatchers[n // RUNS_A_DAY]
        run_id = call(dispatcher, "runs/add", plan=plans[n])
        if n < COMING_RUNS:
            grounds = call(dispatcher, "approvals/briefing", id=run_id)["grounds"]
            call(dispatcher, "approvals/approve", seen=grounds, reason="Fine")

    with ThreadPoolExecutor(8) as pool:
        list(pool.map(add_run, range(len(plans))))
    return plans


def timed(cookie, name, /, **arguments):
    began = time.monotonic()
    result = call(cookie, name, **arguments)
    print(f"{name} took {time.monotonic() - began:.3f} s")
    return result


def check_runs(dispatcher, driver, visits, plans):
    # This warning only applies to the longest runs.
    busiest = plans[0]["drops"][0]["yard_id"]
    warning = {"length": 16.5, "light": "daylight", "rating": "difficult", "day": "2024-01-01", "note": ""}
    call(driver, "reviews/add", chosen={"id": busiest, "name": "Yard 0", "address": ""}, visit=warning)
    visits[busiest].append(warning)

    def verdict(plan):
        verdicts = [expected(visits[drop["yard_id"]], plan["length"], drop["light"])[0] for drop in plan["drops"]]
        return min(verdicts, key=["difficult", "disputed", "unknown", "easy"].index)

    coming = sorted(plans[:COMING_RUNS], key=lambda plan: (plan["length"] < 16.5, plan["day"], plan["name"]))
    lines = timed(dispatcher, "run_lists/coming", today=str(TODAY))
    assert [(line["name"], line["verdict"]) for line in lines] == [(plan["name"], verdict(plan)) for plan in coming]
    to_check = timed(dispatcher, "run_lists/count_to_check", today=str(TODAY))
    assert to_check == sum(plan["length"] == 16.5 for plan in coming)
    timed(dispatcher, "run_answers/one", id=lines[0]["id"])
    briefing = timed(dispatcher, "approvals/briefing", id=lines[0]["id"])
    for group in briefing["warnings"]:
        marked = [review["visit"]["note"] for review in group["reviews"] if review["id"] in group["new_ids"]]
        assert marked == ([warning["note"]] if group["drop"]["yard_id"] == busiest else [])

    page = timed(dispatcher, "run_lists/earlier", today=str(TODAY))
    earlier = page["lines"] + call(dispatcher, "run_lists/earlier", today=str(TODAY), before=page["next"])["lines"]
    assert [line["day"] for line in earlier] == sorted((plan["day"] for plan in plans[COMING_RUNS:]), reverse=True)[:40]
    assert all(line["verdict"] == verdict(plans[int(line["name"][4:])]) for line in earlier)


def check_repeating(dispatcher):
    first_day = datetime.date(2099, 10, 15)
    run = call(dispatcher, "runs/one", id=call(dispatcher, "run_lists/coming", today=str(TODAY))[0]["id"])
    ids = timed(dispatcher, "runs/repeat", seen=run, weekly={"first_day": str(first_day), "weeks": 12})
    copies = [call(dispatcher, "runs/one", id=copy_id)["plan"] for copy_id in ids]
    assert copies == [run["plan"] | {"day": str(first_day + datetime.timedelta(weeks=n))} for n in range(12)]
    assert len(call(dispatcher, "run_lists/coming", today=str(TODAY))) == COMING_RUNS + 12


def rename(dispatcher, yard_id, name):
    was = call(dispatcher, "yards/one", id=yard_id)["details"]
    call(dispatcher, "yards/update", id=yard_id, change={"was": was, "now": was | {"name": name}})


def check_renaming(dispatcher, busiest):
    names = [f"{n:03}" + "\ufdfa" * 77 for n in range(RENAMES)]
    began = time.monotonic()
    for name in names:
        rename(dispatcher, busiest, name)
    print(f"each rename took {(time.monotonic() - began) / RENAMES:.3f} s")
    for name in ["Yard 0", names[0], names[-2]]:
        _, refusal = post(dispatcher, "yards/add", {"details": {"name": name}}, status=400)
        assert refusal["code"] == f"name_held_by:{busiest}"
    rename(dispatcher, busiest, names[0])


def check(driver, visits):
    listed = timed(driver, "answers/everywhere")
    assert {line["id"]: line["review_count"] for line in listed} == {k: len(v) for k, v in visits.items()}
    for yard_id in list(visits)[:50]:
        for length in (9, 13.5, 14, 18.75):
            for light in ("daylight", "dark"):
                answer = call(driver, "answers/at_yard", id=yard_id, length=length, light=light)["answer"]
                assert (answer["verdict"], len(answer["behind"])) == expected(visits[yard_id], length, light)


random.seed(1)
server = start()
try:
    drivers = new_people("driver", REVIEWS // REVIEWS_A_DAY + 1)
    dispatchers = new_people("dispatcher", (COMING_RUNS + EARLIER_RUNS) // RUNS_A_DAY + 1)
    visits = fill(drivers)
    plans = plan_runs(dispatchers, list(visits))
    server.kill()
    server.wait()
    server = start()
    check(drivers[0], visits)
    check_runs(dispatchers[0], drivers[-1], visits, plans)
    check_repeating(dispatchers[-1])
    check_renaming(dispatchers[0], next(iter(visits)))
finally:
    server.kill()
    server.wait()

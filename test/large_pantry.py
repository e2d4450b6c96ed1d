#!/usr/bin/env python3
"""Runs the built server as a very large pantry, with its largest requests and a rush of volunteers."""
import concurrent.futures
import datetime
import json
import os
import random
import subprocess
import time
import urllib.error
import urllib.request

TOKEN = "a token for the large pantry's test"
GROUPS = ["grains", "protein", "vegetables", "fruit", "dairy", "other"]
FOODS, LOTS, PAST_VISITS = 2_000, 20_000, 30_000

# A zone in which it's about noon, so that the day doesn't change during the test.
now = datetime.datetime.now(datetime.timezone.utc)
ZONE = f"Etc/GMT{now.hour - 12:+d}"
TODAY = now.date()


def day(offset):
    return str(TODAY + datetime.timedelta(days=offset))


def call(method, path, body=None):
    request = urllib.request.Request(
        os.environ["URL"] + path,
        method=method,
        data=None if body is None else json.dumps(body).encode(),
        headers={"authorization": f"Bearer {TOKEN}", "content-type": "application/json"},
    )
    try:
        with urllib.request.urlopen(request, timeout=60) as reply:
            return reply.status, reply.read().decode()
    except urllib.error.HTTPError as refusal:
        return refusal.code, refusal.read().decode()


def succeed(method, path, body=None):
    started = time.monotonic()
    status, text = call(method, path, body)
    print(f"{method} {path}: {status} in {time.monotonic() - started:.2f} s")
    assert 200 <= status < 300, text
    return json.loads(text) if text.startswith(("{", "[")) else text


def wait_until_up():
    for _ in range(600):
        try:
            if call("GET", "/healthz")[0] == 200:
                return
        except OSError:
            pass
        time.sleep(0.1)
    raise AssertionError("the server didn't start")


def fill_pantry():
    """Daily openings for a year, the most households, and lots of up to the largest size."""
    succeed("POST", "/openings", {"days": [day(-n) for n in range(1, 92)]})
    succeed("POST", "/openings", {"days": [day(n) for n in range(366)], "expected_households": 10_000})
    rows = f"""
        insert into food (name, food_group, servings, keeps_days, price)
          select 'Food ' || n, (array{GROUPS})[n % 6 + 1],
            case when n <= 3 then 10000 else 0.01 + n % 23 end, nullif(n % 41, 0), 0.01 + n % 17
          from generate_series(1, {FOODS}) n;
        insert into lot (food_id, source, packages, remaining, received_on, use_by)
          select n % {FOODS} + 1, 'donation', packages, packages, date '{TODAY}' - n % 120,
            date '{TODAY}' + nullif(n % 59, 0) - 3
          from generate_series(1, {LOTS}) n,
            lateral (select case when n % {FOODS} < 3 then 100000 else 20 + n % 200 end) size (packages);
        insert into visit (day, household_size)
          select date '{TODAY}' - 1 - n % 91, 1 + n % 9 from generate_series(1, {PAST_VISITS}) n;
        insert into taking (visit_id, lot_id, packages)
          select visit.id, (visit.id * 5 + n) % {LOTS} + 1, 1 from visit, generate_series(0, 4) n;
        update lot set remaining = packages - (select count(*) from taking where lot_id = lot.id);
        analyze food, lot, visit, taking
        """
    subprocess.run(["psql", "-q", os.environ["DATABASE_URL"], "-c", rows], check=True)


def check_plan(has_several_sections=False):
    plan = succeed("GET", "/plan")
    crowd = plan["attendance"][0]["by_size"]
    for shelf in plan["shelves"]:
        limits = shelf["limits"]
        assert limits == sorted(limits)
        taken = sum(limit * households for limit, households in zip(limits, crowd))
        assert 0 < taken <= sum(food["put_out"] for food in shelf["foods"])
        for section in shelf["sections"]:
            taken = sum(limit * households for limit, households in zip(section["limits"], crowd))
            assert 0 < taken <= sum(food["put_out"] for food in section["foods"])

    sections = [len(shelf["sections"]) for shelf in plan["shelves"]]
    assert all((count > 1) == has_several_sections for count in sections), sections
    assert succeed("GET", "/signs").count("<section>") == sum(sections) + 1
    assert len(succeed("GET", "/stock")) == len(GROUPS)
    for budget in [25, 100_000]:
        assert 0 < succeed("GET", f"/shopping-list?budget={budget}")["total"] <= budget


def check_split_plans():
    for group in GROUPS:
        succeed("PUT", f"/shelves/{group}/split", {"spread": 2})

    # The most households get about a package each, so all the sections join up again.
    check_plan()
    succeed("POST", "/openings", {"days": [day(n) for n in range(366)], "expected_households": 1_000})
    check_plan(has_several_sections=True)


def check_most_sizes_and_pledges():
    """Every food has a size of its own, and so a cap at each opening, and is pledged on five days."""
    rows = f"""
        update food set servings = 0.01 * id where id between 4 and {FOODS};
        insert into pledge (food_id, packages, due_on, percent_likely)
          select n % {FOODS} + 1, 5, date '{TODAY}' + 1 + n % 31, 80 from generate_series(1, {5 * FOODS}) n
        """
    subprocess.run(["psql", "-q", os.environ["DATABASE_URL"], "-c", rows], check=True)
    for shelf in succeed("GET", "/plan")["shelves"]:
        assert shelf["servings_put_out"] > 0 and shelf["servings_hoped_for"] > 0
    succeed("GET", "/signs")
    assert succeed("GET", "/shopping-list?budget=100000")["total"] <= 100_000
    subprocess.run(["psql", "-q", os.environ["DATABASE_URL"], "-c", "delete from pledge"], check=True)


def check_all_set_aside():
    """Every lot is set aside, so nothing is put out, and the largest visit has only those to take from."""
    stock = succeed("GET", "/stock")
    succeed("PUT", "/lots/1/set-aside", {"until": "2999-12-31"})
    rows = "update lot set set_aside_until = '2999-12-31'"
    subprocess.run(["psql", "-q", os.environ["DATABASE_URL"], "-c", rows], check=True)
    assert succeed("GET", "/stock") == stock

    plan = succeed("GET", "/plan")
    assert all(shelf["foods"] == [] for shelf in plan["shelves"])
    accounted = sum(each["packages"] for each in plan["set_aside"] + plan["offer_freely"])
    assert accounted == sum(group["packages"] for group in stock)
    assert succeed("GET", "/signs").count("<section>") == 1
    assert 0 < succeed("GET", "/shopping-list?budget=100000")["total"] <= 100_000
    check_largest_visit()
    succeed("DELETE", "/lots/1/set-aside")


def check_most_uneven():
    """One household gets thousands of servings, which the other sizes match from the smallest packages."""
    rows = f"""
        delete from taking; delete from visit; delete from lot; delete from opening;
        insert into opening select date '{TODAY}' + 7 * n, 1 from generate_series(0, 11) n;
        insert into food (name, food_group, servings)
          select 'Extreme ' || shelf || n, shelf, case when n = 15 then 10000 else 0.011 * 2.1 ^ n end
          from unnest(array{GROUPS}) shelf, generate_series(0, 15) n;
        insert into lot (food_id, source, packages, remaining, received_on, use_by)
          select id, 'purchase', packages, packages, date '{TODAY}',
            case when servings = 10000 then date '{TODAY}' + 8 end
          from food, generate_series(1, case when servings = 0.01 then 30 else 1 end),
            lateral (select case servings when 0.01 then 100000 when 10000 then 1 else 10 end) size (packages)
          where name like 'Extreme %'
        """
    subprocess.run(["psql", "-q", os.environ["DATABASE_URL"], "-c", rows], check=True)
    for shelf in succeed("GET", "/plan")["shelves"]:
        assert shelf["servings_put_out"] == 5_000 and len(shelf["sections"]) == 13
    succeed("GET", "/signs")


def check_largest_visit():
    items = [{"food_id": food, "packages": 30} for food in range(1, 201)]
    visit = succeed("POST", "/visits", {"household_size": 50, "items": items})
    succeed("DELETE", f"/visits/{visit['id']}")


def check_rush():
    """Twelve volunteers record 120 visits for the last 100 packages of eight foods, in any order."""
    package = {"quantity": 1, "unit": "dozen"}
    items = []
    for n in range(8):
        eggs = succeed("POST", "/foods", {"name": f"Eggs {n}", "group": "protein", "package": package})["id"]
        succeed("POST", "/donations", {"food_id": eggs, "packages": 100})
        items.append({"food_id": eggs, "packages": 1})

    visits = [{"household_size": 2, "items": random.Random(n).sample(items, len(items))} for n in range(120)]
    with concurrent.futures.ThreadPoolExecutor(12) as volunteers:
        statuses = list(volunteers.map(lambda visit: call("POST", "/visits", visit)[0], visits))
    assert sorted(statuses) == [201] * 100 + [409] * 20, sorted(statuses)
    for item in items:
        assert succeed("GET", f"/lots?food_id={item['food_id']}")["items"] == []


settings = {**os.environ, "ADMIN_TOKEN": TOKEN, "TIME_ZONE": ZONE}
server = subprocess.Popen([os.environ["PROGRAM"]], env=settings)
try:
    wait_until_up()
    fill_pantry()
    check_plan()
    check_split_plans()
    check_largest_visit()
    check_rush()
    check_most_sizes_and_pledges()
    check_all_set_aside()
    check_most_uneven()
finally:
    server.terminate()
    server.wait()

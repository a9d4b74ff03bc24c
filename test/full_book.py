#!/usr/bin/env python3
"""Fills the built server with years of work, races real signings, and kills and restarts it.

Then it crowds one novel with buyers, and one history with notes, as a single agent could.
In between, it sells a whole grid a right at a time, and renews each deal many times over.
It also races changes of each deal's last day.
"""
import calendar
import datetime
import http.client
import json
import os
import subprocess
import time
import uuid
from concurrent.futures import ThreadPoolExecutor

NOVELS = 300
CROWD = 1000
NOTES = 24000
RENEWALS = 480
LANGUAGES = "english japanese thai vietnamese indonesian spanish french german".split()
SIGN_IN = {"email": "director@example.com", "password": "a-long-password"}
cookie = ""


def post(export, arguments):
    global cookie
    connection = http.client.HTTPConnection("127.0.0.1", int(os.environ["PORT"]), timeout=60)
    headers = {
        "content-type": "application/json",
        "cookie": cookie,
        "origin": os.environ["URL"],
        "idempotency-key": str(uuid.uuid4()),
    }
    connection.request("POST", f"/_calls/{export}", json.dumps(arguments), headers)
    reply = connection.getresponse()
    cookie = cookie or reply.getheader("set-cookie", "").split(";")[0]  # the session's
    body = reply.read()
    connection.close()
    return reply.status, json.loads(body)


def call(export, **arguments):
    status, body = post(export, arguments)
    assert status == 200, (export, status, body)
    return body


def start():
    settings = {"ADMIN_EMAIL": SIGN_IN["email"], "ADMIN_PASSWORD": SIGN_IN["password"]}
    return subprocess.Popen(
        [os.environ["PROGRAM"]], env=os.environ | settings, stderr=subprocess.DEVNULL
    )


def sign_in():
    for _ in range(300):
        try:
            return call("account/sign_in", **SIGN_IN)
        except ConnectionError:
            time.sleep(0.1)
    raise AssertionError("the server didn't start")


def standing(summary):
    shown = {name: summary[name] for name in ["id", "buyer", "stage", "on_table"]}
    return shown | {name: summary["terms"].get(name) for name in ["advance", "months"]}


def naming(summary):
    return {"title": summary["novel_title"]} | {it: summary[it] for it in ["korean_title", "author"]}


def add_novel(number):
    """Gives it a buyer for each language. They're all ready, and all want Arabic audio too."""
    novel_id = call("novels/add", novel={"title": f"Novel {number}", "author": "An author"})
    for language in LANGUAGES:
        requested = [{"language": it, "format": "audio"} for it in [language, "arabic"]]
        interest = {"buyer": language, "requested": requested, "advance": 1000}
        call("negotiations/record", novel_id=novel_id, interest=interest)
    buyers = call("novels/board", id=novel_id)["negotiations"]
    for buyer in buyers:
        call("progress/move", seen=standing(buyer), stage="ready")
    return [buyer | {"stage": "ready"} for buyer in buyers]


def race(pool, buyers):
    def sign(deal):
        others = [standing(other) for other in buyers if other is not deal]
        rivals = [{"standing": other, "will_need_call_back": True} for other in others]
        seen = {"deal": standing(deal), "naming": naming(deal), "rivals": rivals}
        return post("deals/sign", {"seen": seen})

    refusals = [body["message"] for status, body in pool.map(sign, buyers) if status != 200]
    assert len(refusals) == len(buyers) - 1, refusals
    assert all(it.startswith("Another buyer has signed for audio in Arabic") for it in refusals)


def crowd(novel_id, numbers):
    """Adds buyers with the longest names, who are all ready to sign for the same right."""
    requested = [{"language": "thai", "format": "audio"}]
    for number in numbers:
        buyer = f"{number} ".ljust(120, "가")
        interest = {"buyer": buyer, "requested": requested, "advance": 1000}
        added = call("negotiations/record", novel_id=novel_id, interest=interest)
        call("progress/move", seen=standing(call("negotiations/one", id=added)), stage="ready")


def reply_sizes(novel_id):
    """Asks every query whose reply grows with a novel's buyers."""
    buyer_id = call("novels/board", id=novel_id)["negotiations"][0]["id"]
    lists = "desk/contents desk/waiting negotiations/list negotiations/buyers novels/list".split()
    replies = {export: call(export) for export in lists}
    replies["novels/board"] = call("novels/board", id=novel_id)
    replies["negotiations/beside"] = call("negotiations/beside", id=buyer_id)
    return {export: len(json.dumps(reply)) for export, reply in replies.items()}


def sign_for_a_month(buyer_id):
    call("progress/move", seen=standing(call("negotiations/one", id=buyer_id)), stage="ready")
    ready = call("negotiations/one", id=buyer_id)
    first = datetime.date.fromisoformat(ready["would_start"])
    year, month = first.year + first.month // 12, first.month % 12 + 1
    length = calendar.monthrange(year, month)[1]
    last = datetime.date(year, month, 1) + datetime.timedelta(min(first.day - 1, length) - 1)
    days = {"first": str(first), "last": str(last)}
    seen = {"deal": standing(ready), "naming": naming(ready), "days": days, "rivals": []}
    call("deals/sign", seen=seen)


def sell_whole_grid():
    novel_id = call("novels/add", novel={"title": "Sold out", "author": "An author"})
    others = "simplified_chinese traditional_chinese portuguese italian polish russian turkish arabic"
    deal_ids = []
    for language in LANGUAGES + others.split():
        for format in ["translation", "comics", "audio"]:
            requested = [{"language": language, "format": format}]
            interest = {"buyer": language, "requested": requested, "advance": 1000, "months": 1}
            deal_ids.append(call("negotiations/record", novel_id=novel_id, interest=interest))
            sign_for_a_month(deal_ids[-1])
    return deal_ids


def renew(deal_id, closed_first):
    for _ in range(closed_first):
        opened = call("negotiations/one", id=call("renewals/open", id=deal_id))
        call("progress/move", seen=standing(opened), stage="closed")
    renewal_id = call("renewals/open", id=deal_id)
    was = call("negotiations/interest", id=renewal_id)
    change = {"was": was, "now": was | {"advance": 1000, "months": 1}}
    call("negotiations/update", id=renewal_id, change=change)
    sign_for_a_month(renewal_id)
    return renewal_id


def ending_soon():
    return {deal["id"] for deal in timed("desk/contents")["ending_soon"]}


def race_last_days(pool, deal):
    """Sends eight changes with the longest reason, all on seeing one day. Returns those accepted."""
    seen = {"id": deal["id"], "last": deal["days"].get("last")}
    first = datetime.date.fromisoformat(deal["days"]["first"])

    def change(last):
        return post("last_days/change", {"seen": seen, "last": last, "reason": "가" * 2000})[0]

    days = [str(first + datetime.timedelta(10_000 + extra)) for extra in range(8)]
    statuses = list(pool.map(change, days))
    assert max(statuses) < 500, statuses
    return [day for day, status in zip(days, statuses) if status == 200]


def deals():
    return [it for it in call("negotiations/list") if it["stage"] == "signed"]


def flood(pool, buyer_id, count):
    list(pool.map(lambda _: call("history/add_note", id=buyer_id, note="x" * 2000), range(count)))


def page_sizes(buyer_id):
    """Asks the queries that a negotiation's page waits for, and that are about it."""
    return [len(json.dumps(call(it, id=buyer_id))) for it in ["negotiations/beside", "history/of"]]


def timed(export):
    began = time.monotonic()
    result = call(export)
    print(f"{export} took {(time.monotonic() - began) * 1000:.0f} ms")
    return result


server = start()
try:
    sign_in()
    with ThreadPoolExecutor(len(LANGUAGES)) as pool:
        for buyers in list(pool.map(add_novel, range(NOVELS))):
            race(pool, buyers)

    server.kill()
    server.wait()
    server = start()
    sign_in()
    assert [len(it["market"]["sold"]) for it in timed("novels/list")] == [2] * NOVELS
    assert sum(it["stage"] == "signed" for it in timed("negotiations/list")) == NOVELS
    assert timed("desk/waiting") == NOVELS * (len(LANGUAGES) - 1)

    # Twice the buyers may make a reply twice as long, give or take their numbers' digits.
    hit = call("novels/add", novel={"title": "A hit", "author": "An author"})
    crowd(hit, range(CROWD // 2))
    half = reply_sizes(hit)
    crowd(hit, range(CROWD // 2, CROWD))
    for export, size in reply_sizes(hit).items():
        assert size <= 2.1 * half[export], (export, half[export], size)

    # Every screen waits for this query, so a director who can't get it can't even disable anyone.
    assert timed("desk/waiting") == NOVELS * (len(LANGUAGES) - 1) + CROWD

    # Each deal makes way for its renewal, which is short enough to be ending soon itself.
    deal_ids = sell_whole_grid()
    assert ending_soon() == set(deal_ids)
    with ThreadPoolExecutor(8) as pool:
        renewal_ids = set(pool.map(lambda it: renew(it, RENEWALS // len(deal_ids)), deal_ids))
    assert ending_soon() == renewal_ids

    # One change to each deal goes through, and outlasts a crash, unless the deal has been renewed.
    with ThreadPoolExecutor(8) as pool:
        accepted = {deal["id"]: race_last_days(pool, deal) for deal in deals()}
    server.kill()
    server.wait()
    server = start()
    sign_in()
    for deal in deals():
        is_renewed = deal["id"] in deal_ids
        assert accepted[deal["id"]] == ([] if is_renewed else [deal["days"]["last"]]), deal
        assert deal["is_last_day_changed"] != is_renewed, deal
    assert ending_soon() == set()

    # Once a history is long, more of it adds nothing to what its page has to load.
    flooded = add_novel(NOVELS)[0]["id"]
    with ThreadPoolExecutor(8) as pool:
        flood(pool, flooded, 200)
        early = page_sizes(flooded)
        flood(pool, flooded, NOTES - 200)
    assert page_sizes(flooded) == early, (early, page_sizes(flooded))
finally:
    server.kill()
    server.wait()

#!/usr/bin/env python3
# One cleaner sends the built server as many tips as it will take, all from the longest stay that
# there can be. Another ticks every day of many such stays late, takes half of that back, and removes
# tips until he's stopped. Everyone still has to get their figures, and the week has to be closed.
import datetime
from concurrent.futures import ThreadPoolExecutor
from built_server import invited, run, signed_in

NIGHTS = 366
ROOMS_FISHED = 40
TIPS_SENT = 5000
TIPS_NEEDED = 1000  # a month of 33 rooms a day, with a tip in each


def at_once(send, count):
    with ThreadPoolExecutor(16) as pool:
        return list(pool.map(send, range(count)))


def play():
    admin = signed_in("admin")
    ana, bo, cy = (invited(admin, name) for name in ("ana", "bo", "cy"))
    checkout = datetime.date.today() - datetime.timedelta(14)

    def day(days_earlier=0):
        return str(checkout - datetime.timedelta(days_earlier))

    def tick_stay(worker, room, is_done=True):
        def tick(i):
            cleaning = {"room": room, "day": day(i), "cleaner": worker.id}
            worker.call("cleanings/set_done", cleaning=cleaning, is_done=is_done)

        at_once(tick, NIGHTS)

    def add_tip(worker, room="101"):
        return worker.post("tips/add", finder_id=worker.id, day=day(), room=room, amount="2.00")[0]

    fished = [str(201 + i) for i in range(ROOMS_FISHED)]
    for room in ["101"] + fished:
        admin.call("rooms/add", names=room)
        admin.call("stays/add", details={"room": room, "check_in": day(NIGHTS), "check_out": day()})

    for worker in ana, bo:
        tick_stay(worker, "101")

    statuses = at_once(lambda _: add_tip(ana), TIPS_SENT)
    saved = statuses.count(200)
    assert saved >= TIPS_NEEDED and set(statuses) <= {200, 400}, (saved, set(statuses))

    # A supervisor can still record one for her.
    admin.call("tips/add", finder_id=ana.id, day=day(), room="101", amount="2.00")
    saved += 1

    for room in fished:
        tick_stay(cy, room)
        assert add_tip(cy, room) == 200
    for room in fished[::2]:
        tick_stay(cy, room, is_done=False)

    # Removing his tips doesn't let him record any more.
    removed = TIPS_NEEDED - ROOMS_FISHED
    assert at_once(lambda _: add_tip(cy), TIPS_NEEDED).count(200) == removed
    own = [tip for tip in cy.call("workday/of", day=day(), person_id=None)["tips"] if tip["room"] == "101"]
    at_once(lambda i: cy.call("tips/remove", id=own[i]["id"]), removed)
    assert add_tip(cy) == 400

    sheet = admin.call("sheet/week_of", day=day())
    totals, taken_back = sheet["totals"], len(fished[::2])
    assert [line["due"] for line in totals["lines"]] == [-saved, saved, 0], totals
    assert len(sheet["removed_tips"]) == removed
    assert len(sheet["late_ticks"]) == (2 + ROOMS_FISHED - taken_back) * NIGHTS
    assert [it["count"] for it in sheet["late_take_backs"]] == [taken_back * (checkout.weekday() + 1)]
    assert bo.call("statement/of", day=day(), person_id=None)["due"] == saved
    admin.call("closing/close", seen=totals)
    assert len(admin.call("sheet/week_of", day=day())["removed_tips"]) == removed

    # Both can record again, and each of Ana's new tips looks like all of her settled ones.
    assert add_tip(cy) == 200
    assert set(at_once(lambda _: add_tip(ana), TIPS_NEEDED)) == {200}
    doubts = admin.call("sheet/week_of", day=day(-7))["doubts"]
    assert [it["room"] for it in doubts if it["kind"] == "recorded_twice"] == ["101"], doubts[:3]


run(play)

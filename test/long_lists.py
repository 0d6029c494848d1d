#!/usr/bin/env python3
# Imports the longest lists into the built server: ordinary stays in a busy hotel of 200 rooms, then
# lists that clash throughout, and last the longest stays that there can be. It undoes some too.
import datetime, time
from built_server import invited, run, signed_in

LINES = 5000
ROOMS = [str(101 + i) for i in range(200)]
FEW_SECONDS = 5


def day(number):
    return str(datetime.date.today() + datetime.timedelta(number - 70))


def listed(stays):
    flags = {"is_cancelled": False, "has_extra_cells": False}
    return [
        {"number": 2 + i, "room": room, "arrival": day(arrival), "departure": day(departure)} | flags
        for i, (room, arrival, departure) in enumerate(stays)
    ]


def back_to_back(nights, first_day=0, rooms=ROOMS):
    arrivals = range(first_day, first_day + nights * LINES // len(rooms), nights)
    return listed((room, arrival, arrival + nights) for room in rooms for arrival in arrivals)


# Returns the preview's counts, and how long the slower of the two calls took.
def import_list(supervisor, lines):
    began = time.monotonic()
    proposal = supervisor.call("imports/preview", lines=lines)
    previewed = time.monotonic()
    supervisor.call("imports/confirm", lines=lines, picks={}, seen=proposal["fingerprint"])
    times = previewed - began, time.monotonic() - previewed
    counts = {name: it if name == "unchanged" else len(it) for name, it in proposal["shown"].items() if it}
    print(counts, "previewed in %.2f s, and confirmed in %.2f s" % times)
    return counts, max(times)


def check_quick(supervisor, lines, **expected):
    counts, seconds = import_list(supervisor, lines)
    assert counts == expected and seconds < FEW_SECONDS, (counts, seconds)


# Returns the preview, and how long the slower of the two calls took.
def undo_import(supervisor):
    began = time.monotonic()
    proposal = supervisor.call("import_undo/preview")
    previewed = time.monotonic()
    supervisor.call("import_undo/confirm", seen=proposal["fingerprint"])
    times = previewed - began, time.monotonic() - previewed
    print("The undo was previewed in %.2f s, and confirmed in %.2f s" % times)
    return proposal["shown"], max(times)


# The stays on the chart, over 22 weeks from the first day.
def charted(supervisor):
    weeks = [supervisor.call("board/week_of", day=day(number)) for number in range(0, 154, 7)]
    stays = {stay["id"]: stay["details"] for week in weeks for row in week["rooms"] for stay in row["stays"]}
    return sorted((stay["room"], stay["check_in"], stay["check_out"]) for stay in stays.values())


def play():
    admin = signed_in("admin")
    ana, bo = (invited(admin, name) for name in ("ana", "bo"))
    admin.call("rooms/add", names=f"{ROOMS[0]}-{ROOMS[-1]}")
    too_long = back_to_back(1) + listed([(ROOMS[0], 90, 91)])
    for export, more in ("preview", {}), ("confirm", {"picks": {}, "seen": ""}):
        status, body = admin.post(f"imports/{export}", lines=too_long, **more)
        assert status == 400 and "5,000" in str(body), (status, body)

    check_quick(admin, back_to_back(3), added=LINES)
    check_quick(admin, back_to_back(3), unchanged=LINES)

    # Each room has a tip that Ana has to herself, until its guest turns out to have left a day later.
    for room in ROOMS:
        for worker, number in (ana, 60), (bo, 61):
            cleaning = {"room": room, "day": day(number), "cleaner": worker.id}
            worker.call("cleanings/set_done", cleaning=cleaning, is_done=True)
        ana.call("tips/add", finder_id=ana.id, day=day(60), room=room, amount="3.00")

    check_quick(admin, back_to_back(3, first_day=1), added=LINES, replaced=LINES, tips=len(ROOMS))
    assert bo.call("statement/of", day=day(61), person_id=None)["earned"] == 2 * len(ROOMS)

    shown, seconds = undo_import(admin)
    counts = [len(shown[name]) for name in ("going", "returning", "stuck", "tips")]
    assert counts == [LINES, LINES, 0, len(ROOMS)] and seconds < FEW_SECONDS, (counts, seconds)
    assert charted(admin) == sorted((it["room"], it["arrival"], it["departure"]) for it in back_to_back(3))
    assert bo.call("statement/of", day=day(61), person_id=None)["earned"] == 0

    check_quick(admin, listed((ROOMS[0], i % 100, 100 + i // 100) for i in range(LINES)), skipped=LINES)
    check_quick(admin, back_to_back(1, first_day=100, rooms=ROOMS[:1]), added=LINES)

    before = charted(admin)
    assert import_list(admin, back_to_back(366))[0]["added"] == LINES
    shown, _ = undo_import(admin)
    assert len(shown["going"]) == LINES and len(shown["returning"]) == 2 * LINES
    assert charted(admin) == before


run(play)

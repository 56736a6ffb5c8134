#!/usr/bin/env python3
"""Compares whole agendas with ones that are worked out by dateutil's rules and zoneinfo's zones."""
import itertools
import os
import random
import re
import subprocess
import sys
from collections import Counter, namedtuple
from datetime import datetime, timedelta, timezone

try:
    from dateutil.rrule import rrulestr
    from zoneinfo import ZoneInfo

    NAMES = ["Europe/Berlin", "America/New_York", "Australia/Lord_Howe", "Pacific/Kiritimati", "UTC"]
    ZONES = [ZoneInfo(name) for name in NAMES]
except (ImportError, KeyError):
    with open(os.environ["SKIP_FILE"], "w") as reason:
        reason.write("this needs dateutil and the tz database")
    sys.exit(0)

DAYS = ["MO", "TU", "WE", "TH", "FR", "SA", "SU"]
HORIZON = datetime(2025, 1, 1)
Occurrence = namedtuple("Occurrence", "start is_timed end title is_busy is_extra")
rng = random.Random(int(os.environ.get("SEED", 1)))


def some(items, most):
    return ",".join(str(item) for item in rng.sample(list(items), rng.randint(1, most)))


def random_rule():
    """Leaves out what dateutil reads differently from RFC 5545: BYDAY with both plain and numbered
    days, BYSETPOS in a series' first week, and numbered weeks that cross a new year."""
    weekdays = f"BYDAY={some(DAYS, 4)}"
    numbered = "BYDAY=" + some([f"{n}{day}" for n in (1, 2, 4, 5, -1, -2) for day in DAYS], 3)
    month_days = f"BYMONTHDAY={some([1, 15, 28, -1, -28], 2)},{some([29, 30, 31, -31], 2)}"
    months = f"BYMONTH={some(range(1, 13), 4)}"
    hours = f"BYHOUR={some([0, 2, 9, 23], 2)};BYMINUTE={some([10, 15], 2)}"
    picks = f"BYSETPOS={some([1, 2, -1, -3], 2)}"
    choices = {
        "DAILY": [[], [months], [month_days], [hours]],
        "WEEKLY": [[], [weekdays], [weekdays, months], [weekdays, hours]],
        "MONTHLY": [[], [numbered], [month_days], [month_days, weekdays], [weekdays, hours, picks]],
        "YEARLY": [
            [], [months], [numbered], [months, numbered], [months, month_days], [weekdays, picks],
            [f"BYYEARDAY={some([1, 60, 365, -1, -365], 3)},366"],
            [f"BYWEEKNO={some([2, 20, 51, -2, -30], 2)}", weekdays],
        ],
    }
    frequency = rng.choice(list(choices))
    common = [f"FREQ={frequency}", f"INTERVAL={rng.choice([1, 1, 2, 3])}", f"WKST={rng.choice(DAYS)}"]
    return ";".join(common + rng.choice(choices[frequency]))


def random_time():
    day = datetime(2021, 1, 1) + timedelta(days=rng.randrange(1100))
    return day.replace(hour=rng.choice([0, 1, 2, 9, 23]), minute=rng.choice([0, 15]))


def in_utc(wall, zone):
    return wall.replace(tzinfo=zone).astimezone(timezone.utc)


def random_series(title, viewer):
    """Returns a series' events, each as its lines, and the occurrences that it should have."""
    is_timed, rule = rng.random() < 0.75, random_rule()
    if is_timed:
        zone, is_busy = rng.choice(ZONES), rng.random() < 0.9
        days, hours = rng.choice([(0, 0), (0, 1), (0, 1), (0, 1), (0, 3), (0, 26), (2, 1)])
    else:
        zone, is_busy = viewer, rng.random() < 0.2
        days, hours = rng.choice([1, 1, 3]), 0
        rule = re.sub(r";BY(HOUR|MINUTE)=[\d,]+", "", rule)

    def any_start():
        return random_time() if is_timed else random_time().replace(hour=0, minute=0)

    def stamp(wall):
        return f"{wall:%Y%m%dT%H%M%S}" if is_timed else f"{wall:%Y%m%d}"

    def local(wall):
        return f";TZID={zone.key}:{stamp(wall)}" if is_timed else f";VALUE=DATE:{stamp(wall)}"

    def occurrence(wall):
        end = in_utc(wall + timedelta(days), zone) + timedelta(hours=hours)
        return Occurrence(in_utc(wall, zone), is_timed, end, title, is_busy, wall in extras)

    earliest = any_start()
    first = next(iter(rrulestr(rule, dtstart=earliest)), earliest)  # A rule may give no date at all.
    rule += rng.choice(["", f";COUNT={rng.randint(1, 60)}", f";UNTIL={stamp(first + timedelta(400))}"])
    extras = sorted({any_start() for _ in range(rng.choice([0, 0, 10]))})

    transparency = "OPAQUE" if is_busy else "TRANSPARENT"
    common = [f"UID:{title}", f"SUMMARY:{title}", f"DURATION:P{days}DT{hours}H", f"TRANSP:{transparency}"]
    events = [common + [f"DTSTART{local(first)}", f"RRULE:{rule}", *(f"RDATE{local(wall)}" for wall in extras)]]
    occurrences = []
    given = itertools.takewhile(lambda wall: wall < HORIZON, rrulestr(rule, dtstart=first))
    for wall in sorted({first, *given, *extras}):
        named = f":{in_utc(wall, zone):%Y%m%dT%H%M%SZ}" if is_timed and rng.random() < 0.5 else local(wall)
        fate = rng.choices(["kept", "excluded", "canceled", "moved"], [20, 1, 1, 1])[0]
        if fate == "kept":
            occurrences.append(occurrence(wall))
        elif fate == "excluded":
            events[0].append(f"EXDATE{named}")
        elif fate == "canceled":
            events.append(common + [f"RECURRENCE-ID{named}", "STATUS:CANCELLED"])
        else:
            moved = any_start()
            events.append(common + [f"RECURRENCE-ID{named}", f"DTSTART{local(moved)}"])
            occurrences.append(occurrence(moved))
    return events, occurrences


def shown_in(occurrences, viewer, first_day, last_day):
    low, high = in_utc(first_day, viewer), in_utc(last_day + timedelta(1), viewer)
    return sorted(it for it in occurrences if low <= it.start < high or it.start < low < it.end)


def expected_agenda(shown, occurrences, viewer):
    busy = [it for it in occurrences if it.is_busy and it.start < it.end]
    for it in shown:
        start, end = it.start.astimezone(viewer), it.end.astimezone(viewer)
        hours = f"{start:%H:%M}" if it.start == it.end else f"{start:%H:%M}-{end:%H:%M}"
        clashes = it.is_busy and it.start < it.end and any(
            other.start < it.end and it.start < other.end and other is not it for other in busy
        )
        yield f"{start:%a %F} {hours if it.is_timed else 'all day'}", it.title, clashes


def printed_agenda(events, viewer, first_day, last_day):
    lines = [line for event in events for line in ["BEGIN:VEVENT", *event, "END:VEVENT"]]
    period = ["--from", f"{first_day:%F}", "--to", f"{last_day:%F}", "--zone", viewer.key]
    output = subprocess.check_output(
        [os.environ["PROGRAM"], "list", "-", *period],
        input="\r\n".join(["BEGIN:VCALENDAR", *lines, "END:VCALENDAR"]),
        text=True,
    )
    found = []
    for line in output.splitlines():
        if re.fullmatch(r"\w{3} [\d-]{10}", line):
            heading = line
        elif entry := re.match(r"([ !]) (all day|\S+) +(\w+)", line):
            found.append((f"{heading} {entry[2]}", entry[3], entry[1] == "!"))
    return found


compared = Counter()
for _ in range(60):
    viewer = rng.choice(ZONES)
    series = {f"S{number}": random_series(f"S{number}", viewer) for number in range(20)}
    events = [event for its_events, _ in series.values() for event in its_events]
    rng.shuffle(events)
    occurrences = [it for _, its_occurrences in series.values() for it in its_occurrences]
    first_day = random_time().replace(hour=0, minute=0)
    view = (viewer, first_day, first_day + timedelta(rng.choice([0, 30, 300])))
    shown = shown_in(occurrences, *view)
    for got, wanted in itertools.zip_longest(printed_agenda(events, *view), expected_agenda(shown, occurrences, viewer)):
        if got != wanted:
            masters = [series[line[1]][0][0][:6] for line in (got, wanted) if line]
            sys.exit(f"in {view}, expected {wanted}, but got {got}, from {masters}")
    for it in shown:
        compared.update(all=1, all_day=not it.is_timed, extra=it.is_extra, long=it.end - it.start > timedelta(1))

assert compared["all"] > 1000 and min(compared.values()) > 100, compared
print(f"these occurrences agree: {dict(compared)}")

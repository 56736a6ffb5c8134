#!/usr/bin/env python3
"""Compares whole agendas with ones that are worked out by dateutil's rules and zoneinfo's zones."""
import itertools
import os
import random
import re
import subprocess
import sys
from datetime import datetime, timedelta, timezone

try:
    from dateutil.rrule import rrulestr
    from zoneinfo import ZoneInfo

    NAMES = ["Europe/Berlin", "America/New_York", "Australia/Lord_Howe", "Pacific/Kiritimati", "UTC"]
    ZONES = [ZoneInfo(name) for name in NAMES]
except (ImportError, KeyError):
    with open(os.environ["SKIP_FILE"], "w") as reason:
        reason.write("this needs dateutil and the tz database")
    sys.exit(0)

DAYS = ["MO", "TU", "WE", "TH", "FR", "SA", "SU"]
HORIZON = datetime(2025, 1, 1)
rng = random.Random(int(os.environ.get("SEED", 1)))


def some(items, most):
    return ",".join(str(item) for item in rng.sample(list(items), rng.randint(1, most)))


def random_rule():
    """Leaves out what dateutil reads differently from RFC 5545: BYDAY with both plain and numbered
    days, BYSETPOS in a series' first week, and numbered weeks that cross a new year."""
    weekdays = f"BYDAY={some(DAYS, 4)}"
    numbered = "BYDAY=" + some([f"{n}{day}" for n in (1, 2, 4, 5, -1, -2) for day in DAYS], 3)
    month_days = f"BYMONTHDAY={some([1, 15, 28, -1, -28], 2)},{some([29, 30, 31, -31], 2)}"
    months = f"BYMONTH={some(range(1, 13), 4)}"
    hours = f"BYHOUR={some([0, 2, 9, 23], 2)};BYMINUTE={some([10, 15], 2)}"
    picks = f"BYSETPOS={some([1, 2, -1, -3], 2)}"
    choices = {
        "DAILY": [[], [months], [month_days], [hours]],
        "WEEKLY": [[], [weekdays], [weekdays, months], [weekdays, hours]],
        "MONTHLY": [[], [numbered], [month_days], [month_days, weekdays], [weekdays, hours, picks]],
        "YEARLY": [
            [], [months], [numbered], [months, numbered], [months, month_days], [weekdays, picks],
            [f"BYYEARDAY={some([1, 60, 365, -1, -365], 3)},366"],
            [f"BYWEEKNO={some([2, 20, 51, -2, -30], 2)}", weekdays],
        ],
    }
    frequency = rng.choice(list(choices))
    common = [f"FREQ={frequency}", f"INTERVAL={rng.choice([1, 1, 2, 3])}", f"WKST={rng.choice(DAYS)}"]
    return ";".join(common + rng.choice(choices[frequency]))


def random_time():
    day = datetime(2021, 1, 1) + timedelta(days=rng.randrange(1100))
    return day.replace(hour=rng.choice([0, 1, 2, 9, 23]), minute=rng.choice([0, 15]))


def in_utc(wall, zone):
    return wall.replace(tzinfo=zone).astimezone(timezone.utc)


def random_series(title):
    """Returns a series' events, each as its lines, and the starts that it should have."""
    zone, rule = rng.choice(ZONES), random_rule()
    earliest = random_time()
    first = next(iter(rrulestr(rule, dtstart=earliest)), earliest)  # A rule may give no date at all.
    rule += rng.choice(["", f";COUNT={rng.randint(1, 60)}", f";UNTIL={first + timedelta(400):%Y%m%dT%H%M%S}"])

    def local(wall):
        return f";TZID={zone.key}:{wall:%Y%m%dT%H%M%S}"

    common = [f"UID:{title}", f"SUMMARY:{title}", "DURATION:PT1H"]
    events = [common + [f"DTSTART{local(first)}", f"RRULE:{rule}"]]
    starts = []
    given = itertools.takewhile(lambda wall: wall < HORIZON, rrulestr(rule, dtstart=first))
    for wall in sorted({first, *given}):
        named = rng.choice([local(wall), f":{in_utc(wall, zone):%Y%m%dT%H%M%SZ}"])
        fate = rng.choices(["kept", "excluded", "canceled", "moved"], [20, 1, 1, 1])[0]
        if fate == "kept":
            starts.append(in_utc(wall, zone))
        elif fate == "excluded":
            events[0].append(f"EXDATE{named}")
        elif fate == "canceled":
            events.append(common + [f"RECURRENCE-ID{named}", "STATUS:CANCELLED"])
        else:
            moved = random_time()
            events.append(common + [f"RECURRENCE-ID{named}", f"DTSTART{local(moved)}"])
            starts.append(in_utc(moved, zone))
    return events, starts


def expected_agenda(occurrences, viewer, first_day, last_day):
    hour = timedelta(hours=1)
    low, high = in_utc(first_day, viewer), in_utc(last_day + timedelta(1), viewer)
    shown = sorted((start, title) for start, title in occurrences if low - hour < start < high)
    return [
        (
            f"{start.astimezone(viewer):%a %F %H:%M}-{(start + hour).astimezone(viewer):%H:%M}",
            title,
            sum(abs(other - start) < hour for other, _ in occurrences) > 1,
        )
        for start, title in shown
    ]


def printed_agenda(events, viewer, first_day, last_day):
    lines = [line for event in events for line in ["BEGIN:VEVENT", *event, "END:VEVENT"]]
    period = ["--from", f"{first_day:%F}", "--to", f"{last_day:%F}", "--zone", viewer.key]
    output = subprocess.check_output(
        [os.environ["PROGRAM"], "list", "-", *period],
        input="\r\n".join(["BEGIN:VCALENDAR", *lines, "END:VCALENDAR"]),
        text=True,
    )
    found = []
    for line in output.splitlines():
        if re.fullmatch(r"\w{3} [\d-]{10}", line):
            heading = line
        elif entry := re.match(r"([ !]) (\S{11})  (\w+)", line):
            found.append((f"{heading} {entry[2]}", entry[3], entry[1] == "!"))
    return found


compared = 0
for _ in range(60):
    series = {f"S{number}": random_series(f"S{number}") for number in range(20)}
    events = [event for its_events, _ in series.values() for event in its_events]
    rng.shuffle(events)
    occurrences = [(start, title) for title, (_, starts) in series.items() for start in starts]
    first_day = random_time().replace(hour=0, minute=0)
    view = (rng.choice(ZONES), first_day, first_day + timedelta(rng.choice([0, 30, 300])))
    for got, wanted in itertools.zip_longest(printed_agenda(events, *view), expected_agenda(occurrences, *view)):
        if got != wanted:
            masters = [series[line[1]][0][0][:5] for line in (got, wanted) if line]
            sys.exit(f"in {view}, expected {wanted}, but got {got}, from {masters}")
        compared += 1

assert compared > 1000
print(f"{compared} occurrences agree")

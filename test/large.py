#!/usr/bin/env python3
"""Runs both commands on calendars that are far larger, or far odder, than a team's."""
import os
import random
import subprocess
import time
from datetime import date, timedelta


def check(name, events, summary, period=("--month", "2027-02"), day="2027-02-01", seconds=60,
          explain_seconds=None, options=(), replies=()):
    body = "".join(f"BEGIN:VEVENT\n{event}\nEND:VEVENT\n" for event in events)
    body += "".join(
        f"END:VCALENDAR\nBEGIN:VCALENDAR\nMETHOD:REPLY\nBEGIN:VEVENT\n{reply}\nEND:VEVENT\n" for reply in replies
    )

    def run(limit, *arguments):
        began = time.monotonic()
        output = subprocess.check_output(
            [os.environ["PROGRAM"], *arguments, *options, "--zone", "Europe/Berlin"],
            input=f"BEGIN:VCALENDAR\n{body}END:VCALENDAR\n", text=True, timeout=limit,
        )
        print(f"{name}: {arguments[0]} took {time.monotonic() - began:.2f} s")
        return output

    last_line = run(seconds, "list", "-", *period).splitlines()[-1]
    assert last_line == summary, f"{name}: {last_line}"
    assert "On the agenda" in run(explain_seconds or seconds, "explain", "-", day), name


def day_after(first, days):
    return f"{first + timedelta(days):%Y%m%d}"


history = [
    f"UID:{n}\nSUMMARY:Old {n}\nDTSTART:{day_after(date(2010, 1, 1), n % 6000)}T090000Z\n"
    f"DURATION:PT1H\nDESCRIPTION:{'notes ' * 60}"
    for n in range(100_000)
]
weekly = [
    f"UID:w{n}\nDTSTART;TZID=Europe/Berlin:{day_after(date(2010, 1, 1), n % 7)}T{8 + n % 10:02}0000\n"
    "DURATION:PT1H\nRRULE:FREQ=WEEKLY;COUNT=2000"
    for n in range(5000)
]
check("a long history", history + weekly, "20,000 events, of which 20,000 clash (!).")
check("one series in it", history + weekly, "4 events, of which 4 clash (!).", options=("--event", "w0"),
      day="2027-02-05")
check("all the rest of it", history + weekly, "476 events, of which 476 clash (!).", options=("--event", "old"),
      period=("--month", "2010-02"), day="2010-02-01")

ages = "DTSTART:20000101T000000Z\nDTEND:99991231T000000Z"
check("an endless event in a full calendar", [ages, *weekly], "20,001 events, of which 20,001 clash (!).")

reminders = ["DTSTART:20000101\nRRULE:FREQ=DAILY", "DTSTART:20000101T090000\nRRULE:FREQ=DAILY"] * 100
check("an endless event among reminders", [ages, *reminders], "5,601 events.")

check("all at once", ["DTSTART:20270201T090000\nDURATION:PT1H"] * 10_000, "10,000 events, of which 10,000 clash (!).")

days = [day_after(date(1950, 1, 1), n) for n in range(50_000)]
edits = [f"UID:a\nRECURRENCE-ID:{day}T090000\nDTSTART:{day}T100000" for day in days]
daily = "UID:a\nDTSTART:19500101T090000\nRRULE:FREQ=DAILY"
check("every day moved", [f"{daily}\nEXDATE:{','.join(days)}", *edits], "28 events.")

last_renamed = [*edits[:-1], f"{edits[-1]}\nSUMMARY:Farewell"]
check("chosen by its last edit", [daily, *last_renamed], "28 events.", seconds=10, options=("--event", "farewell"))

singles = [f"UID:a\nRECURRENCE-ID:{day}T090000\nDTSTART:20270201T100000" for day in days]
check("no main entry, and all moved to one day", singles, "50,000 events.", seconds=10)

counted = "UID:a\nDTSTART:20000101T090000\nRRULE:FREQ=DAILY;COUNT=20000"
days = [day_after(date(2000, 1, 1), n) for n in range(20_000)]
edits = [f"UID:a\nRECURRENCE-ID;VALUE=DATE:{day}\nDTSTART:{day}T100000" for day in days]
check("every day moved by its date", [counted, *edits], "28 events.", seconds=10)

edits = [f"UID:a\nRECURRENCE-ID:{day}T080000\nDTSTART:{day}T100000" for day in days]
all_days = ("--from", "2000-01-01", "--to", "2059-12-31")
check("every edit outdated, and listed", [counted, *edits], "40,000 events.", all_days, seconds=10)

all_time = ("--from", "0000-01-01", "--to", "9999-12-31")
check("all of time", ["DTSTART:00000131\nRRULE:FREQ=MONTHLY"], "70,000 events.", all_time, "9999-12-31")

ended = [
    f"DTSTART:{day_after(date(2027, 2, 1), n)}\nRRULE:FREQ=DAILY;{ending}"
    for n in range(1000)
    for ending in ["COUNT=2", f"UNTIL={day_after(date(2027, 2, 2), n)}"]
]
check("series that have ended", ended, "4,000 events.", all_time)

endless = "DTSTART:00000101T120000\nRRULE:FREQ=DAILY;COUNT=9223372036854775807"
never = f"{endless};BYMONTH=2;BYMONTHDAY=30"
check("a huge count", [endless, never], "31 events.", ("--month", "9999-12"), "9999-12-31")

check("deep nesting", ["DTSTART:20270201" + "\nBEGIN:A" * 200_000 + "\nEND:A" * 200_000], "1 event.")


def guests(names):
    return "".join(f"\nATTENDEE;CN=Guest {name}:mailto:{name}@example.com" for name in names)


rng = random.Random(1)
fives = [guests(rng.sample(range(300), 5)) for _ in range(30_000)]
all_clash = "30,000 events, of which 30,000 clash (!)."

# Each pair of meetings has one time and the same people, so that the answer is known.
month = [
    f"DTSTART:202702{1 + n % 28:02}T{8 + n // 28 % 10:02}0000\nDURATION:PT1H{fives[n]}"
    for n in range(15_000)
] * 2
check("a month of 300 people", month, all_clash, seconds=10)

at_nine = "DTSTART:20270201T090000\nDURATION:PT1H"
with_ann = [at_nine + guests(["ann"]) + five for five in fives]
check("all at once, sharing one", with_ann, all_clash, seconds=10)
check("all at once, for that one", with_ann, all_clash, seconds=10, options=("--person", "ann@example.com"))

apart = [at_nine + guests(range(5 * n, 5 * n + 5)) for n in range(30_000)]
check("all at once, sharing none", apart, "30,000 events.", seconds=10)
check("and one with them all", [*apart[1:], at_nine + guests(range(150_000))], all_clash, seconds=10)

tied_versions = [f"UID:a\n{at_nine}{guests([n])}" for n in range(30_000)]
check("a tied version from each guest", tied_versions, "1 event.", seconds=10)

invitations = [f"UID:{n}\n{event}" for n, event in enumerate(apart)]
check("a bare reply to each", invitations, "30,000 events.", seconds=10,
      replies=[f"UID:{n}\nSEQUENCE:1{guests([0])}" for n in range(30_000)])

# Explaining these counted series takes as long as it does above, where they name nobody.
others = [event + guests([n % 70]) for n, event in enumerate(weekly)]
endless_two = [ages + guests(["ann"]), ages + guests([0])]
check("two people's endless events", endless_two + others, "20,002 events, of which 20,001 clash (!).",
      seconds=10, explain_seconds=60)

typo = "DTSTART:00260925T150000Z\nDTEND:20260925T160000Z\nRRULE:FREQ=WEEKLY;COUNT=100019"
check("a mistyped year, with guests", [typo + guests(range(12))], "100,000 events, of which 100,000 clash (!).")

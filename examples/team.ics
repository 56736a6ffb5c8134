BEGIN:VCALENDAR
VERSION:2.0
PRODID:-//Example//Team calendar//EN
BEGIN:VEVENT
UID:demo
SUMMARY:Sprint demo
LOCATION:Room 4
DTSTART;TZID=Europe/Berlin:20260925T150000
DTEND;TZID=Europe/Berlin:20260925T160000
RRULE:FREQ=MONTHLY;BYDAY=-1FR
END:VEVENT
BEGIN:VEVENT
UID:demo
SUMMARY:Sprint demo
RECURRENCE-ID;TZID=Europe/Berlin:20270129T150000
DTSTART;TZID=Europe/Berlin:20270201T093000
DTEND;TZID=Europe/Berlin:20270201T103000
END:VEVENT
BEGIN:VEVENT
UID:training
SUMMARY:Training
DTSTART;TZID=Europe/Berlin:20270125T090000
DURATION:PT1H
RRULE:FREQ=WEEKLY;COUNT=4
EXDATE;TZID=Europe/Berlin:20270208T090000
END:VEVENT
BEGIN:VEVENT
UID:invoices
SUMMARY:Send invoices
DTSTART;VALUE=DATE:20261031
RRULE:FREQ=MONTHLY
END:VEVENT
BEGIN:VEVENT
UID:offsite
SUMMARY:Offsite
DTSTART;VALUE=DATE:20270217
DTEND;VALUE=DATE:20270219
END:VEVENT
END:VCALENDAR

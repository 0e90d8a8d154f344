# Reviews

## 9 January 2027, at 1e55284

Two bugs, both minor. Each needs a setting that isn't in any buoy's log yet. I found no status, warning or list that breaks NOTES.md.

The examples use Interval (`every`, in min), Mode (`mode`, burst or steady) and Relay (`relay`, any text).

### Bugs
**1. A send from an old screen is logged in another unit, or as another value.**
- Input: nothing is logged yet for Interval or Relay. An operator opens "Record a send", types Interval 10 beside "min" and Relay 007, and loses their connection. An engineer changes Interval's unit to "s", and Relay's kind to a number. The operator presses Record while the form still says "min", and the connection comes back.
- Right answer: nothing is saved and the operator is told, or else the log has what they saw. SPEC.md and promise 3 in NOTES.md say that a send from an old screen keeps the value that the operator saw.
- What it did: it logged "Interval 10 s" and "Relay 7" with no warning, and then refused to change the unit back, since the setting is in a log. "Change what's wanted" does the same: 10 typed beside "min" became a wanted "10 s". If the page stays connected, the unit changes beside the typed number, and nothing else points that out.

**2. After "Keep mine" for a deleted setting, "Change what's wanted" can't be saved.**
- Input: an engineer types Interval 25 and Relay north in that form. Someone else deletes Relay. The engineer presses Save, then "Keep mine", then Save.
- Right answer: there's still a way to save Interval. The form offered that choice, and the form for a report goes on working when a setting is deleted.
- What it did: every Save says "There's no such setting. It may have been deleted." Relay has no field to clear, and "Use theirs" is gone. The way out is Cancel, which drops all that was typed.

### For the owner to decide
I saw each of these, and none breaks NOTES.md. Unless one says otherwise, Interval 10 and Mode burst are wanted and confirmed, and Interval's default is 30.
1. **A mistaken send hides a fall, even though it was corrected.** 30 is sent, and 10 five minutes later. The next report, 19 days on, is 30. There's no warning, and Mode stays confirmed. The same goes if 30 is sent, and the buoy reports 10 twelve days later and 30 a week after that.
2. **A second restart is taken for the first.** A restart is recorded, both settings are sent again, and only Mode is reported. Interval is reported as 30 18 days later. That has a warning, but Mode stays confirmed.
3. **Changing a default takes away a warning that nobody has looked into.** The buoy falls to 30, so Mode is unknown. An engineer changes the default to 60. The warning goes, Mode is confirmed again, and the log doesn't say why. This is the open question in NOTES.md.
4. **A first report of the default raises nothing,** as the ticket asks. A new buoy is sent both values and reports only Mode. Its first report of Interval, 20 days later, is 30. Mode stays confirmed.
5. **A slip in a time can leave a setting confirmed.** A send of 20 is dated before the last report by mistake, but less than 30 days ago. Or it's entered as "Just now" ahead of an older report of 10. Either way, Interval is confirmed.
6. **A pasted message with commas loses values, with no "Left out".** `mode=burst, every=30` records Mode as "burst, every=30", and Interval stays confirmed at 10. A semicolon cuts a text short: `relay=north;south` fills in "north", though that does say "Left out: south".
7. **"Tick all" on a list also ticks "Don't send" and "Ask for a report" lines.** Recording then logs sends that the list never asked for, with no question.

### What I tried
- The built server through its API: each role and a stranger, a demoted and a disabled user, inviting an existing address, eight repeats of one report at once and another after a kill, and odd names and defaults. test/large_fleet.py passes, and none of the calls that it times took over 100 ms.
- The page in Chromium, at desktop and phone widths: printing lists of 8 to 300 lines, a setting's screen with 132 buoys, long and invisible text, years from 1 to 20270, pasting, reloading or going Back from a half-filled form, two engineers at once, and a session that ends in a form.
- Scenes with lost replies, a late request, an outage, a killed server, and a return that arrives while others are being marked.
- Not explained: a scene that left a list open for 40 days stopped with "more than 1000 requests with no time passing". In Chromium I saw no such loop, either while idle or after a session had ended.

## 9 January 2027, a second look, at 79120c6

Two more bugs. Each gives a wrong answer with no warning, but only after something has happened to the server: its clock is put back, or its data is restored. I found none in everyday use. The code hasn't changed since the review above, so its two bugs are still open.

### Bugs
**1. After the server's clock is put back, a setting stays confirmed though another value has been sent.**
- Input: Interval 10 is wanted, and is reported "Just now". A minute later the server's clock is put back three minutes, as when a fast clock is corrected. An operator then records a send of 20, "Just now".
- Right answer: "Other value sent", as it is without the change of clock, or else a refusal. SPEC.md and promise 1 confirm a setting only if nothing different has been sent since. The records were entered in the order that they happened, which is all that the form asks.
- What it did: Interval was still "Confirmed" an hour later. A restart that's recorded in place of the send leaves it confirmed too, against promise 10.
- A larger error lasts longer. 10 was reported while the clock was 20 days fast. A day after that was corrected, a report of 30 left Interval confirmed at 10.
- I saw these in scenes, which run the real server, with `move_clock`.

**2. After a restore, a list's number stands for another list, and a send is logged with a value that the operator never saw.**
- Input: the data is backed up. An engineer then wants Interval 10, and an operator takes that list, number 57. The backup is restored, and an engineer wants 60. The operator, who sent 10, opens list 57 by its number, ticks Interval and records it.
- Right answer: the log has 10, or the operator is told that their list is gone. A restore loses the newer entries, but promise 3 says that a send from a list keeps that list's value, however it was opened.
- What it did: "List 57" opened with 60, still saying that "its values never change", and a send of 60 was logged. In a second run the list stayed open, offline, showing 10. Pressing Record logged 60, and the line became "Ask for a report", so the list no longer said to send 60.
- This toolchain can't write out/backup, so my backup was a copy of the stopped server's folder. A real restore may end the open screen's session. The operator who typed the number had signed in afresh.

### For the owner to decide
I saw each of these, and none breaks NOTES.md.
1. **Striking out from a narrowed log leaves the rest of the report standing.** A report of Interval and Mode is recorded on the wrong buoy. With the log narrowed to Interval, "Strike out" offers only Interval, and doesn't say that there's more. Mode stays confirmed. A setting's screen links to that narrowed log.
2. **The form for invitations keeps its last role.** After an admin is invited, it clears the name and the address but stays on "admin". So the next person is an admin too, unless someone notices.
3. **A click beside a dialog throws away what was typed.** A half-entered report goes with no question or notice, at desktop and phone widths, though a reload would have quoted it. "Change what's wanted" does the same. A list's ticks also go unannounced when the operator looks at the buoy and comes Back.
4. **Retiring a buoy hides a warning that nobody has looked into.** It leaves the fleet's screen, and the log doesn't say who retired the buoy. A retired buoy's contact list still says "Send", and doesn't say that it's retired.
5. **A setting that nobody minds about can unconfirm the rest.** Nothing is wanted for Relay, and the buoy reports north, south and north. Interval and Mode become "Unknown since restart". That matters if a buoy changes any setting by itself.
6. **A reason is dropped if the value stays the same.** Wanting 10 again on a setting's screen, with the reason "Only after the battery swap", says "Saved." Nothing is logged, so operators never see it.

### What I tried
- The server's life: an upgrade from the data of 93e9fee, with a list left open across it, a restore, a journal cut short in three places, a second server on the same folder, and changes of clock. `stet release` passes.
- Accounts: links that were withdrawn, replaced or used, or whose owner was disabled, two admins demoting each other at once 30 times, and an ADMIN_EMAIL that's already a member's.
- The page in Chromium: whether typing from one form can come back in another, ten tabs across a restart of the server, striking out and marking while other records arrive, clashes in the forms for settings and wanted values, the fleet's search and sorting, odd addresses, pasted control characters and 9,000 lines, another time zone, and printing in dark mode.
- Size: 500 buoys with 100 settings, each gone back. The fleet's query took 0.6 s, and its screen about 6 s. A choice with 3,000 different reported values took 0.14 s.
- The loop that the last review couldn't explain still stops a scene that has a list open through `wait(24h * 40)`, though not through 29 days. With the date moved on 40 days instead, the page says that the session has ended, and doesn't loop. I didn't find the cause.

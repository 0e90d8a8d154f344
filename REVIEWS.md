# Reviews

## 9 January 2027, at 1e55284

Two bugs, both minor. Each needs a setting that isn't in any buoy's log yet. I found no status, warning or list that breaks NOTES.md.

The examples use Interval (`every`, in min), Mode (`mode`, burst or steady) and Relay (`relay`, any text).

### Bugs
**1. A send from an old screen is logged in another unit, or as another value.**
- Input: nothing is logged yet for Interval or Relay. An operator opens "Record a send", types Interval 10 beside "min" and Relay 007, and loses their connection. An engineer changes Interval's unit to "s", and Relay's kind to a number. The operator presses Record while the form still says "min", and the connection comes back.
- Right answer: nothing is saved and the operator is told, or else the log has what they saw. SPEC.md and promise 3 in NOTES.md say that a send from an old screen keeps the value that the operator saw.
- What it did: it logged "Interval 10 s" and "Relay 7" with no warning, and then refused to change the unit back, since the setting is in a log. "Change what's wanted" does the same: 10 typed beside "min" became a wanted "10 s". If the page stays connected, the unit changes beside the typed number, and nothing else points that out.

**2. After "Keep mine" for a deleted setting, "Change what's wanted" can't be saved.**
- Input: an engineer types Interval 25 and Relay north in that form. Someone else deletes Relay. The engineer presses Save, then "Keep mine", then Save.
- Right answer: there's still a way to save Interval. The form offered that choice, and the form for a report goes on working when a setting is deleted.
- What it did: every Save says "There's no such setting. It may have been deleted." Relay has no field to clear, and "Use theirs" is gone. The way out is Cancel, which drops all that was typed.

### For the owner to decide
I saw each of these, and none breaks NOTES.md. Unless one says otherwise, Interval 10 and Mode burst are wanted and confirmed, and Interval's default is 30.
1. **A mistaken send hides a fall, even though it was corrected.** 30 is sent, and 10 five minutes later. The next report, 19 days on, is 30. There's no warning, and Mode stays confirmed. The same goes if 30 is sent, and the buoy reports 10 twelve days later and 30 a week after that.
2. **A second restart is taken for the first.** A restart is recorded, both settings are sent again, and only Mode is reported. Interval is reported as 30 18 days later. That has a warning, but Mode stays confirmed.
3. **Changing a default takes away a warning that nobody has looked into.** The buoy falls to 30, so Mode is unknown. An engineer changes the default to 60. The warning goes, Mode is confirmed again, and the log doesn't say why. This is the open question in NOTES.md.
4. **A first report of the default raises nothing,** as the ticket asks. A new buoy is sent both values and reports only Mode. Its first report of Interval, 20 days later, is 30. Mode stays confirmed.
5. **A slip in a time can leave a setting confirmed.** A send of 20 is dated before the last report by mistake, but less than 30 days ago. Or it's entered as "Just now" ahead of an older report of 10. Either way, Interval is confirmed.
6. **A pasted message with commas loses values, with no "Left out".** `mode=burst, every=30` records Mode as "burst, every=30", and Interval stays confirmed at 10. A semicolon cuts a text short: `relay=north;south` fills in "north", though that does say "Left out: south".
7. **"Tick all" on a list also ticks "Don't send" and "Ask for a report" lines.** Recording then logs sends that the list never asked for, with no question.

### What I tried
- The built server through its API: each role and a stranger, a demoted and a disabled user, inviting an existing address, eight repeats of one report at once and another after a kill, and odd names and defaults. test/large_fleet.py passes, and none of the calls that it times took over 100 ms.
- The page in Chromium, at desktop and phone widths: printing lists of 8 to 300 lines, a setting's screen with 132 buoys, long and invisible text, years from 1 to 20270, pasting, reloading or going Back from a half-filled form, two engineers at once, and a session that ends in a form.
- Scenes with lost replies, a late request, an outage, a killed server, and a return that arrives while others are being marked.
- Not explained: a scene that left a list open for 40 days stopped with "more than 1000 requests with no time passing". In Chromium I saw no such loop, either while idle or after a session had ended.

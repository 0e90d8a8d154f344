# Wanted, Sent and Confirmed

A settings log for ocean buoys. It keeps three things apart: what engineers **want**, what operators **sent**, and what each buoy last **reported**.

- **Engineers** define the settings and their factory defaults, and say which values they want, on one buoy or on many at once.
- **Operators** get a short list for each contact, which they can copy or print. They tick off what they sent, type or paste what came back, and record any restart that they know of. A list is dated, its values never change, and it can be opened again by the number that's printed on it, so a send from an old one is logged as what was really sent.
- **Everyone** sees what each buoy needs, which buoys have gone back to an older value and not been looked into, and a log in which nothing is ever erased.

A **return** is a report that goes back to an older value or to the factory default, with no send to explain it. It has a **warning** until someone **marks** it as looked into. A restart can put every setting back, so no report from before one confirms a setting, and a return counts as a suspected restart.

NOTES.md has the rest of the rules.

## Starting it
It needs Stet, and Node 22.15 or later.

    ADMIN_EMAIL=you@example.com ADMIN_PASSWORD=a-long-password stet run --watch

Open http://127.0.0.1:8081 and sign in. The server starts without those two settings, but then nobody can sign in, since people only join by invitation. Invite them under People. Until mail is set up, the server prints each invitation. An admin can do every job, and can demote or disable another admin.

## What's proved
`stet prove` shows the following. It takes the store's word for what it saves and finds, and says nothing of a call that panics. These gaps apply throughout:
- **Getting a form into the log is only tested,** except where a rule below says more. That's whether a valid form is accepted, and whether each value, time or strike is logged as it was entered, under the right buoy and setting.
- **A setting's details are only tested:** that its limits and choices are saved as they were typed, and that a screen or a list gets its right name, unit, kind, name on the buoy and factory default.
- **Signing in, the network and all that the page draws or copies are only tested.**

Each change to the log or to a factory default takes the next *number*, in one count for the whole fleet. A contact list is a buoy as it stood at one number.

**No mutation can break these,** and the server also checks them at every save (src/rules.stet):
- Only an engineer or an admin adds to what is wanted, or changes a buoy or a setting. Only an operator or an admin records a send, a report or a restart, or strikes one out.
- No entry in the log is changed or removed, and each new one says truly who recorded it and when.
- A newly wanted value is within its setting's limits.
- A send that's logged as a copy of a wanted value has that value.
- A setting that's in a log isn't deleted, and keeps its kind and its unit.
- A change of factory default takes a new number, and the setting's earlier defaults are kept.

No mutation records a send, a report or a restart while that buoy has one that's dated later than the clock and isn't struck out. So no "Just now" record is dated before an earlier one that still stands. The check of the clock refuses nothing else. Which entry its refusal names is only tested.

**Statuses,** for any log of one setting on one buoy, and any restarts (src/trail.stet, src/status.stet):
- What is wanted is what an engineer said last. No send, report or striking out changes it.
- A setting is confirmed just when its latest report has the wanted value and is since every restart, and nothing different has been sent since.
- Of the reports in one minute, the latest is the one that was recorded last, whether its time was typed or exact.
- If it's wanted and isn't confirmed, it's to be sent, unless the wanted value was the last thing sent and no report or restart has come since. Then it's to be asked about.
- A wanted setting that has been sent or reported is unknown just when neither its latest report nor its last send is since every restart.
- A typed time is refused just when it's in the future, or is over 30 days ago and the operator hasn't agreed to that very time. No report, send or restart is saved with an old time that wasn't agreed to. The form's question and its count of days are only tested.
- A typed time means the start of that minute for a report. For a send it means the end, or now if that's sooner (src/timing.stet). That each form uses the right one is only tested.

**Returns to an older value,** for any such log and any factory defaults (src/returns.stet, src/timeline.stet, src/defaults.stet):
- A return is found just when the buoy has gone back to an older value that no send explains, in the words of NOTES.md.
- A send never hides a return if the buoy had already answered it, or had ignored it in two reports a day apart.
- Obeying a send is never a return, if the send came a minute or more after the buoy's last different report.
- A buoy that reports another value and then the factory default has a return, if it hadn't been sent the default by that minute. It needn't ever have had the default before.
- A default counts for a report just when it hadn't been changed or cleared before that was recorded. No change of default undoes a return or marks it as looked into, so none ends a warning (src/logbook.stet).
- A setting has a warning just when one of its returns hasn't been marked as looked into. The warning counts each of those once, and has the two reports of the newest. No send or report from a later minute ends it.
- A return only counts as looked into if a mark names its own report. Marking covers each return in the warnings that the page sent, and logs nothing else. That those are the warnings on the screen is only tested.

**Restarts,** for any log of one buoy (src/restart.stet, src/logbook.stet):
- A recorded restart counts just when it hasn't been struck out. A return in any setting adds a suspected one just when no recorded restart, and no suspected one from an older return, lies between its two reports.
- If one setting was reported as 10 at 11:00 and is back at 30 in its next report, no setting is confirmed by a report from before 11:00. That holds for any return, even one that adds no restart.
- Which restart an explanation names is only tested.

**Contact lists** (src/contact.stet, src/contact_proof.stet):
- A list opens at any number that the log has reached. It has one line for each setting that was wanted and not confirmed at that number, and no others.
- Whatever is changed or recorded later, short of a restore from a backup, it has the same settings and values. That includes any restart that's recorded, suspected or struck out, and any change of factory default.
- A line says "Don't send" just when its value is no longer wanted, and otherwise follows the setting's status now.
- Each tick is logged as a send of the value and unit that it names, and nothing else is logged. Nothing is saved unless the list with that number has each tick's setting, value and unit, even after a restore. That the page sends just the lines that were ticked, as they were when the list was opened, is only tested.
- Also only tested: which list is the current one, a list's date, the order of its lines, the notice of a newer list, and opening one by a typed number.

**Values** (src/numbers.stet, src/values.stet, src/spelling.stet, src/catalog.stet, src/meanings.stet):
- A number is saved without rounding. Two numbers match just when they're equal, and one is within its limits just when it is by exact arithmetic, at any length.
- In a buoy's log of one setting, two choices match just when they differ in nothing but case, and two texts just when they're the same. Spaces around a typed value are dropped.
- An engineer's value that can be read is accepted just when the setting allows it. Which texts can be read, such as those of up to 200 characters, is only tested.
- A factory default is saved as a reported value would be read, and matches a logged value by the same rules. Saving one never logs it as wanted, sent or reported.
- A value from a form is only logged if its setting has the unit and kind that the page says it was typed for. That the page says so truly, names the changes and lets a second press through is only tested.
- That each form for a wanted, sent or reported value reads it by these rules is only tested.

**Screens** (src/standing.stet, src/alerts.stet, src/fleet.stet):
- A buoy's table has every setting, with the status and the return that follow from its own log, its factory defaults and the buoy's restarts. The values wanted, last sent and last reported come from its log alone, so a default is never taken for one. The buoy has each setting's warning, and no others.
- A buoy's counts of settings to send and to ask about follow from those statuses. The rest of the fleet's screen, including its warnings, and a setting's screen are only tested.

Some of these assume that each entry is saved under its own number, which the count has reached, for a setting that exists. Every mutation is proved to keep that true, and a new release checks it before it starts.

## What's checked at every save
These aren't proved, but a change that broke one would save nothing:
- A setting's limits or choices don't leave out a value that's wanted.
- Only a send, a report or a restart that's already in the log is struck out, and only such a report is marked as looked into.
- Nothing happened later than it was recorded. No two buoys or settings share a name. Only an admin sets someone else's name.

## What's only tested
Everything else, by `stet test --scripts`. That includes who can read what, that valid changes are accepted, that an engineer is told before overwriting another's change, which send is shown as the last and which report, the log's screen, and all that the page draws.
- Scenes run the real page and server through old screens, lost replies, crashes, changes of clock and restores. A restore there is a copy of the stopped server's files. src/model.tests compares the running server with a plain model of one setting.
- src/stories.tests plays thousands of generated stories on two buoys with two settings, with earlier times, ties, strikes, returns, restarts, changes of default, waits of days, a clock that's put back and old lists. It compares the queries' results with the model in src/replay.tests. That model can't mix typed and exact times in one minute, so other stories do, and check that a typed time means the same however soon it's entered. src/restart.tests has such minutes for restarts.
- src/races.tests makes four clashing calls in all 24 orders, and also lets them race. In src/catalog.tests, two changes of default race with a report, and in src/meanings.tests, a change of unit races with a send. The simulated races only sample the ways that the server's tasks can interleave, so stet lists them as partly tested.
- slow/plant_mistakes.py plants mistakes one at a time, and fails if one gets through. It takes some minutes, so run it by hand.

## Limits
**A restart can go unnoticed, or be suspected wrongly.**
- A restart is missed if nobody records it and no return shows it. So is a second restart whose only return is taken for the first.
- A buoy may act on a command late, so a send can explain a return until the buoy has made two reports of that setting since, 24 hours or more apart. One report isn't enough, however late it is. A restart to the sent value before then gets no warning.
- That includes a send that was corrected before the next report. If 30 is sent, then 10, and the next report, weeks later, is 30, there's no warning unless the send of 30 is struck out.
- A return in a setting that has no wanted value still has a warning, and still makes the other settings unknown. That matters if a buoy changes a setting by itself.
- A retired buoy is left out of the fleet's lists and counts, and so are its warnings, even those that nobody has marked. Its own screen still has them, and its list still says what to send.

**Factory defaults can change what an old report means.**
- A setting has one default for the whole fleet, so buoys with different firmware can't have different ones.
- A default that's entered by mistake can leave warnings and suspected restarts, even once it's corrected. The warnings have to be marked.
- After a default is changed, a late report of the old default can end a warning, if it's dated just before the report that showed the fall. The suspected restart goes too, so other settings can be confirmed again.
- A new default can move a suspected restart earlier, by showing a return between another return's two reports. Both have warnings, but a third setting that was reported in between is confirmed again.

**A wrong time can leave a setting confirmed.**
- A typed time is only questioned if it's more than 30 days ago. A smaller slip, such as the wrong day or week, isn't caught.
- If the server's clock is put back, a buoy takes no send, report or restart while it has one that's dated later than the clock. Wait until that time, or strike that entry out and record it again. Times that a wrong clock stamped stay wrong.

**A restore from a backup uses numbers again.**
- A list that's still open says that it's gone, but a number from paper can't tell the two lists apart. So after a restore, check the values on the screen against the paper before ticking.
- A "Strike out" dialog that's left open across a restore can strike another entry with the same number.

**Some forms can surprise you.**
- Selecting all of a list's rows also ticks those that say "Don't send" or "Ask for a report", and each is logged as sent.
- While a buoy's log is narrowed to one setting, "Strike out" offers only that setting's value. The rest of that send or report still counts.
- Wanting a value that a buoy already has as its wanted one logs nothing for that buoy, so the reason isn't kept there.
- A pasted message can have new lines, semicolons or commas between its values, as in `mode=burst, every=30`. If a value itself has a setting's name on the buoy and then "=" or ":", as in `relay=north every=30`, that part fills in nothing and is shown under "Left out". Type such a text into its field.
- After "Keep mine" for a setting that someone has deleted, "Change what's wanted" can't be saved. Cancel it and start again.
- The form for invitations keeps its last role, even admin, so check the role each time.
- Closing a dialog drops what was typed in it.

**Old lists and long logs have limits too.**
- A list that was printed before the app counted suspected restarts, or old factory defaults, may have more lines on screen than on paper.
- Each screen works from the log itself, so the fleet's screen and a setting's screen slow as that grows. With the 60 buoys and 108,000 entries of test/large_fleet.py, their queries have taken from 15 to 55 ms. Opening all of a very long log at once can take half a second.

## Reading the code
Start at src/trail.stet, which is the log, and then read status.stet, returns.stet and restart.stet, which end with their rules in the log's own terms. logbook.stet puts them together for one buoy, and defaults.stet says which factory defaults count for a report. timeline.stet is how returns.stet finds a report's send quickly. src/state.stet has the tables and their rules, and src/access.stet says who may do what. The fleet's tables are private to those two files. The rest of src/ exports what the screens in site/src/ call.

The page uses Stet's look, data_table, dialog, menus, toasts, tooltips, relative_time, avatar and icons. It leaves out the combobox, since a recorded choice is free text with a few suggestions, which the browser's own datalist gives. It has no tabs, since a buoy's table and its log are read together.

## Putting it online
Stet's pages are experimental.

For a hosting service, run `stet release --verify --target x86_64-linux-gnu` and then `stet deploy docker`, which adds a Dockerfile and out/backup. Ship everything in out/, and give it these settings. `stet doc DEPLOY BACKUPS` has the rest.
- HOST=0.0.0.0 serves other machines, and PORT is 8080 by default. HOSTS lists the names that people call it by, separated by commas, such as notes.example.com or a router's nas.lan or nas.fritz.box. The server refuses any other, apart from an address or a local name such as localhost.
- STET_BEHIND_PROXY=https says that a proxy in front of it handles TLS. With no proxy, as on a local network, set it to `none`. Passwords and cookies then travel unencrypted.
- DATA is the folder that it saves in, which has to be on a disk that lasts. After the first start, set DATA_THERE=1, so that it won't start empty if that disk is missing. Back it up with `out/backup --from FOLDER --to NEW_FOLDER`, and never with cp. After a restore, tell operators to check the values of any printed list that they open by its number.
- ADMIN_EMAIL and ADMIN_PASSWORD add an admin. Use an address that's yours, since its mail can reset the password. If no admin can sign in, a new address adds another.
- SMTP is the mail relay's HOST:PORT, and SMTP_LOGIN is user:password@HOST if it needs a login. MAIL_FROM is the sender's address, and SITE_URL is where a mail's links lead.

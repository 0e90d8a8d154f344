# Wanted, Sent and Confirmed

This web app is a settings log for ocean buoys. Contact with a buoy is rare, and a command may not take effect. So the app keeps three things apart: what engineers **want**, what operators **sent**, and what each buoy last **reported**. It doesn't talk to the buoys itself.

Engineers define the settings and say which values they want, on one buoy or on many at once. For each contact, operators get a short **list** of the settings that differ or are uncertain. They tick off what they sent, and type or paste what came back. A setting is **confirmed** once the buoy's latest report has the wanted value, so long as nothing different has been sent since and the buoy hasn't restarted. Everyone who is signed in can read the log, from which nothing is ever erased.

The app also points out a **return**, which is a report that goes back to an older value or to the factory default, with no send to explain it. A return has a **warning** until someone **marks** it as looked into. It also suggests that the buoy restarted, so settings that haven't been reported since go back on the list.

## Trying it
You need Stet, and Node 22.15 or later. Run this in the project's folder:

    ADMIN_EMAIL=you@example.com ADMIN_PASSWORD=a-long-password stet run --watch

That starts an empty server with one admin, who may do every job. These steps take one setting from wanted to confirmed.

1. Open http://127.0.0.1:8081, and sign in with that email address and password.
2. Go to **Settings**, and press **Add a setting**. Enter `Interval` as its name, `every` as its name on the buoy and `min` as its unit, and press **Save**.
3. Go to **Fleet**, and press **Add a buoy**. Enter `Rockall` as its name, and press **Save**. The buoy's screen opens.
4. Press **Change what's wanted**, enter `10` for Interval, and press **Save**. Its status is "Never reported".
5. Press **Contact list**. Its one line says to send 10 min, and **Copy what to send** gives you `every=10`.
6. Suppose that you've sent that. Tick the line, and press **Record 1 as sent**. The status is now "Sent, not confirmed", and the line says "Ask for a report".
7. Suppose that the buoy has answered. Press **Record a report**, enter `10` for Interval, and press **Record**. The status is now "Confirmed", and the line says "Done".

People only join by invitation, so nobody can sign in until the server has been started with an admin. Invite the others under **People**, as viewers, operators, engineers or admins. Until mail is set up, the server prints each invitation. An admin can demote or disable another admin.

NOTES.md says what each role may do, and has the rest of the rules.

## What's proved and what's only tested
`stet prove` shows the following, along with finer claims that are in the code. It takes the store's word for what it saves and finds, and says nothing of a call that panics.

- **Changes.** Only an engineer or an admin changes the buoys, the settings or what is wanted. Only an operator or an admin records a send, a report or a restart, or strikes one out. No entry in the log is changed or removed, and each says truly who recorded it and when. A newly wanted value is within its limits, and a logged setting keeps its kind and its unit.
- **Statuses.** A setting is confirmed just when its latest report has the wanted value and is since every restart, and nothing different has been sent since.
- **Returns.** A return is found just when NOTES.md says so, and a setting has a warning just when it has an unmarked return. A return adds a suspected restart just when no recorded restart, and none suspected from an older return, lies between its two reports. No change of factory default undoes a return. Marking covers just the returns that the page sent.
- **Lists.** A list has one line for each setting that was wanted and not confirmed at its number. Short of a restore from a backup, nothing that happens later changes its settings or values. Each tick is logged with the value and unit that it names, and only if the list has them.
- **Times.** A typed time is refused just when it's in the future, or is over 30 days ago and hasn't been agreed to. No send, report or restart is recorded while its buoy has one that's dated later than the clock and isn't struck out.
- **Values.** Numbers are saved and compared exactly, and choices match whatever their case. A value from a form is only logged if its setting has the unit and kind that the page says it was typed for.

Whatever has no claim is only tested, by `stet test --scripts`. That includes:
- signing in, who can read what, the network, and all that the page draws, copies or sends;
- that a valid form is accepted and read by those rules, and that its values, time or strike are logged as they were entered, under the right buoy and setting;
- that a setting's details are saved as they were typed, and reach each screen;
- that an engineer is told before overwriting another's change;
- which list is the current one, and its date and order;
- the log's screen, a setting's screen, and the warnings on the fleet's screen.

A few more rules aren't proved, but are checked at every save. One is that new limits leave out no wanted value. src/rules.stet has them, beside the proved ones.

The tests run the real page and server through old screens, lost replies, crashes, changes of clock and restores, and compare thousands of generated stories with a plain model. They only sample the ways that calls can race, and their restore is a copy of the stopped server's files. slow/plant_mistakes.py plants mistakes one at a time, and fails if one gets through. It takes a while, so run it by hand.

## Limits
**A restart can go unnoticed, or be suspected wrongly.**
- A restart is missed if nobody records it and no return shows it. So is a second restart whose only return is taken for the first.
- A buoy may act on a command late, so a send can explain a return until the buoy has made two reports of that setting since, 24 hours or more apart. One report isn't enough, however late it is. A restart to the sent value before then gets no warning.
- That includes a send that was corrected before the next report. If 30 is sent, then 10, and the next report, weeks later, is 30, there's no warning unless the send of 30 is struck out.
- A return in a setting that has no wanted value still has a warning, and still makes the other settings unknown. That matters if a buoy changes a setting by itself.
- A retired buoy is left out of the fleet's lists and counts, and so are its warnings, even those that nobody has marked. Its own screen still has them, and its list still says what to send.

**Factory defaults can change what an old report means.**
- A setting has one default for the whole fleet, so buoys with different firmware can't have different ones.
- A default that's entered by mistake can leave warnings and suspected restarts, even once it's corrected. The warnings have to be marked.
- After a default is changed, a late report of the old default can end a warning, if it's dated just before the report that showed the fall. The suspected restart goes too, so other settings can be confirmed again.
- A new default can move a suspected restart earlier, by showing a return between another return's two reports. Both have warnings, but a third setting that was reported in between is confirmed again.

**A wrong time can leave a setting confirmed.**
- A typed time is only questioned if it's more than 30 days ago. A smaller slip, such as the wrong day or week, isn't caught.
- If the server's clock is put back, a buoy takes no send, report or restart while it has one that's dated later than the clock. Wait until that time, or strike that entry out and record it again. Times that a wrong clock stamped stay wrong.

**A restore from a backup uses numbers again.**
- A list that's still open says that it's gone, but a number from paper can't tell the two lists apart. So after a restore, check the values on the screen against the paper before ticking.
- A "Strike out" dialog that's left open across a restore can strike another entry with the same number.

**Some forms can surprise you.**
- Selecting all of a list's rows also ticks those that say "Don't send" or "Ask for a report", and each is logged as sent.
- While a buoy's log is narrowed to one setting, "Strike out" offers only that setting's value. The rest of that send or report still counts.
- If a value is already wanted on a buoy, wanting it again adds nothing to that buoy's log, so the new reason isn't kept there.
- A pasted message can have new lines, semicolons or commas between its values, as in `mode=burst, every=30`. If a value itself has a setting's name on the buoy and then "=" or ":", as in `relay=north every=30`, that part fills in nothing and is shown under "Left out". Type such a text into its field.
- After "Keep mine" for a setting that someone has deleted, "Change what's wanted" can't be saved. Cancel it and start again.
- The form for invitations keeps its last role, even admin, so check the role each time.
- Closing a dialog drops what was typed in it.

**Old lists and long logs have limits too.**
- A list that was printed before the app counted suspected restarts, or old factory defaults, may have more lines on screen than on paper.
- Each screen works from the log itself, so the fleet's screen and a setting's screen slow as that grows. With the 60 buoys and 108,000 entries of test/large_fleet.py, their queries have taken from 15 to 55 ms. Opening all of a very long log at once can take about a second.

## Reading the code
Start at src/trail.stet, which is the log. Then read status.stet, returns.stet and restart.stet, which logbook.stet puts together for one buoy. Each rule is stated again in the log's own terms, for the proofs, at the end of its file or in returns_rule.stet. The files that end in `_proof` hold lemmas.

src/state.stet has the tables, which only it and its parts can touch. Of those, access.stet says who may do what, and rules.stet what every change has to keep true. Most of the rest of src/ exports what the screens in site/src/ call. AGENTS.md says how to add to it.

The page uses Stet's look, data_table, dialog, menus, toasts, tooltips, relative_time, avatar and icons. It leaves out the combobox, since a recorded choice is free text with a few suggestions, which the browser's own datalist gives. It has no tabs, since a buoy's table and its log are read together.

## Putting it online
Stet's pages are experimental.

For a hosting service, run `stet release --verify --target x86_64-linux-gnu` and then `stet deploy docker`, which adds a Dockerfile and out/backup. Ship everything in out/, and give it these settings. `stet doc DEPLOY BACKUPS` has the rest.
- HOST=0.0.0.0 serves other machines, and PORT is 8080 by default. HOSTS lists the names that people call it by, separated by commas, such as notes.example.com or a router's nas.lan or nas.fritz.box. The server refuses any other, apart from an address or a local name such as localhost.
- STET_BEHIND_PROXY=https says that a proxy in front of it handles TLS. With no proxy, as on a local network, set it to `none`. Passwords and cookies then travel unencrypted.
- DATA is the folder that it saves in, which has to be on a disk that lasts. After the first start, set DATA_THERE=1, so that it won't start empty if that disk is missing. Back it up with `out/backup --from FOLDER --to NEW_FOLDER`, and never with cp. After a restore, tell operators to check the values of any printed list that they open by its number.
- ADMIN_EMAIL and ADMIN_PASSWORD add an admin. Use an address that's yours, since its mail can reset the password. If no admin can sign in, a new address adds another.
- SMTP is the mail relay's HOST:PORT, and SMTP_LOGIN is user:password@HOST if it needs a login. MAIL_FROM is the sender's address, and SITE_URL is where a mail's links lead.

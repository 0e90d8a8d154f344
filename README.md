# Wanted, Sent and Confirmed

A settings log for ocean buoys. It keeps three things apart: what engineers **want**, what operators **sent**, and what each buoy last **reported**.

- **Engineers** define the settings, and say which values they want, on one buoy or on many at once.
- **Operators** get a short list for each contact, which they can copy or print. They tick off what they sent, and type or paste what came back. A list's values never change, so a send from an old one is logged as what was really sent.
- **Everyone** sees what each buoy needs, which buoys have gone back to an older value, and a log in which nothing is ever erased.

NOTES.md has the rules in full.

## Starting it
It needs Stet, and Node 22.15 or later.

    ADMIN_EMAIL=you@example.com ADMIN_PASSWORD=a-long-password stet run --watch

Open http://127.0.0.1:8081 and sign in. The server starts without those two settings, but then nobody can sign in, since people only join by invitation. Invite them under People. Until mail is set up, the server prints each invitation. An admin can do every job, and can demote or disable another admin.

## What's proved
`stet prove` shows that no mutation can break these, and the server also checks them at every save (src/state.stet):
- Only an engineer or an admin adds to what is wanted, or changes a buoy or a setting. Only an operator or an admin records a send or a report, or strikes one out.
- No entry in the log is changed or removed, and each new one has its real author and time.
- A send that names the wanted entry that it was copied from has that entry's value. That a ticked line names the entry that was on the operator's screen is only tested.
- A setting that's in a log isn't deleted, and keeps its kind and its unit. Finding whether it's in a log, and comparing two kinds, are only tested.

It shows these for any log of one setting on one buoy (src/trail.stet, src/status.stet and src/reversion.stet):
- What is wanted is what an engineer said last. No send, report or striking out changes it.
- A setting is confirmed only if its latest report has the wanted value and nothing different has been sent since. It's always confirmed then, unless a report that's no older disagrees.
- A setting needs something done at the next contact just when it's wanted and isn't confirmed. Building the list from that is only tested.
- A return to a value that the buoy once reported is found, if that value was never sent to it. The cases that involve a send are only tested.

## What's only tested
Everything else, by `stet test --scripts`. That includes who can read what, fetching the right log, reading typed values and times, which of the unconfirmed statuses is shown, clashes between engineers, and all that the page draws. Scenes run the real page and server through old screens, lost replies, races and crashes, and src/model.tests compares the server with a plain model.

Each screen works from the log itself, so the fleet's screen slows as that grows. With the 60 buoys and 108,000 entries of test/large_fleet.py, its query took about 55 ms.

## Reading the code
Start at src/trail.stet, which is the log, and then read status.stet and reversion.stet. src/state.stet has the tables and their rules, and src/access.stet says who may do what. The fleet's tables are private to those two files. The rest of src/ exports what the screens in site/src/ call.

The page uses Stet's look, data_table, dialog, menus, toasts, tooltips, relative_time, avatar and icons. It leaves out the combobox, since a recorded choice is free text with a few suggestions, which the browser's own datalist gives. It has no tabs, since a buoy's table and its log are read together.

## Putting it online
Stet's pages are experimental.

For a hosting service, run `stet release --verify --target x86_64-linux-gnu` and then `stet deploy docker`, which adds a Dockerfile and out/backup. Ship everything in out/, and give it these settings. `stet doc DEPLOY BACKUPS` has the rest.
- HOST=0.0.0.0 serves other machines, and PORT is 8080 by default. HOSTS lists the names that people call it by, separated by commas, such as notes.example.com or a router's nas.lan or nas.fritz.box. The server refuses any other, apart from an address or a local name such as localhost.
- STET_BEHIND_PROXY=https says that a proxy in front of it handles TLS. With no proxy, as on a local network, set it to `none`. Passwords and cookies then travel unencrypted.
- DATA is the folder that it saves in, which has to be on a disk that lasts. After the first start, set DATA_THERE=1, so that it won't start empty if that disk is missing. Back it up with `out/backup --from FOLDER --to NEW_FOLDER`, and never with cp.
- ADMIN_EMAIL and ADMIN_PASSWORD add an admin. Use an address that's yours, since its mail can reset the password. If no admin can sign in, a new address adds another.
- SMTP is the mail relay's HOST:PORT, and SMTP_LOGIN is user:password@HOST if it needs a login. MAIL_FROM is the sender's address, and SITE_URL is where a mail's links lead.

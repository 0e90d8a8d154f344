# Notes

These are the rules that SPEC.md and README.md don't give, after those that must always hold. README.md explains the words, and has the app's limits. There are no open questions.

## Rules that always hold
Who may do what:
- Only people whom an admin has invited can see anything. They all see the whole fleet and its log.
- A **viewer** changes nothing.
- An **operator** records sends, reports and restarts, and strikes out such a record if it's mistaken. Operators can't change what is wanted.
- An **engineer** says what is wanted, and looks after the lists of buoys and of settings.
- An operator or an engineer can mark a return as looked into.
- An **admin** does all of that, and is the only one who may both choose values and record contacts. They also invite people and give them roles. Only admins see email addresses.

What the app promises:
1. A setting is confirmed only when the latest report matches the wanted value, is since every recorded or suspected restart, and nothing different has been sent since.
2. A send is logged with the value and unit that the operator saw, or not at all, however old their screen or the send's time is. After a restore from a backup, that's what the screen showed, which may not be what's on paper.
3. A contact list has every wanted setting that wasn't confirmed at its number, and no others. It keeps those lines and values however it's opened, and whatever is recorded, suspected, struck out or changed afterwards.
4. A return is a report of an older value or a factory default, with no send to explain it. Each has a warning until someone who was told of that return marks it as looked into. No change of factory default ends a warning or undoes a return.
5. A factory default is never taken for a value that was wanted, sent or reported. So a restart leaves a setting unknown even if its default is the wanted value.
6. Nothing in the log is ever changed or removed. Each entry says who made it and when.
7. No send, report or restart is recorded in the future. Whatever the clock does, no "Just now" record is dated before that buoy's earlier ones, unless they're struck out.
8. A setting that's in a log keeps its kind and its unit, so old values keep their meaning.
9. An engineer never overwrites another's change without being told.

## Other rules

### Buoys and settings
- Every buoy has every setting. No two buoys or settings share a name, whatever its case.
- A buoy is never deleted. A retired one's log can still be read and added to.
- A logged setting's name on the buoy may change, and it stays confirmed.
- A setting's limits or choices can't be changed to leave out a value that's wanted on some buoy. Nor can a wanted choice be respelled, as from "burst" to "Burst".
- An engineer can enter, change or clear a factory default at any time. It's read and compared like a reported value, so it needn't be within the limits or the choices. If it can't be read, nothing on the form is saved. Everyone sees it in the table of settings and on the setting's screen.

### Values
- A wanted value has to be within the setting's limits or choices. A send or a report needn't be, since it records what happened.
- Numbers are compared by value, so 10 and 10.0 match. Choices ignore case, even those that the setting doesn't list, and other text has to match exactly. If a buoy's log has a choice in several spellings, its table shows the wanted one, or else just one of them.
- Where a value is shown, each space in a run of them is drawn as ␣, and a character that can't be seen as its code, such as ‹U+200B›. "Copy what to send" has the value itself.
- If a setting's unit or kind has changed since a sent, reported or wanted value was typed or pasted, nothing on the form is saved. It names each change and keeps what was typed, and the next press saves that with the meanings that were named. A value that's replaced after the change is saved at once, but not one that's only been added to or shortened.

### Recording
- The forms for a report and a send show each setting's name, and its name on the buoy.
- A report may cover only some settings, and says nothing about the rest, unless it shows a return.
- A pasted message fills in the fields by itself. Changing it changes them, and empties those that it no longer mentions, unless they've been typed over.
- A new line or a semicolon ends a part of a pasted message. So does a comma, if a setting's name on the buoy and "=" or ":" come next, in any case and with or without spaces. Such a name inside a value only leaves the part out if no letter, digit or underscore is just before it.
- A restart is recorded from a buoy's screen or its contact list, and also stands for a power loss or a swapped board. It covers every setting, even one that's defined later. The log shows it once, and its striking out too, whichever setting is chosen.
- A struck-out send, report or restart stays in the log, and counts for nothing. Striking out can't be undone, so record it again.

### Times
- All times are in UTC. A send, a report and a restart have the same choices and checks of their time.
- "Just now" is the default time, and is when the record reaches the server. So such records have to be entered in the order that they happened, and each form that offers it says so.
- If the start of a typed minute is more than 30 days ago by the server's clock, pressing Record says how many whole days ago it is. Nothing is saved until the operator corrects it, or ticks that it's right and presses again. That covers only that time, and whatever else was typed or ticked stays.
- While a send, a report or a restart is dated later than the clock, and isn't wholly struck out, that buoy takes no other, even with a typed time. The refusal gives the latest one's minute, and whatever was typed or ticked stays.
- "Latest" and "since" go by when a thing happened, and not by when it was recorded. Of two reports in the same minute, the one that was recorded last counts, whether or not their times were typed.
- If a typed time leaves the order of a send and a report in one minute in doubt, the send counts as the later, so a doubt never confirms a setting. In looking for a return it counts as the earlier, since the report is most likely its answer.
- A send or a report is since a recorded restart if it happened later. If they share a minute and either time was typed, it counts as before, as it does if they share the very instant.
- Within a minute, the log shows entries in the order that they were recorded, except that a send that was typed in afterwards counts as newer than the rest, and such a restart as the newest.

### Statuses
- For confirming, a send from before the latest report counts for nothing. So if 10 is wanted, 20 is sent and 10 is then reported, 10 is confirmed.
- "Nothing wanted" holds whatever else is logged, and "Never reported" means that nothing was sent either. Otherwise, if a setting has no report since the newest restart, it's "Sent, not confirmed" or "Other value sent" if its last send is since every restart, and else "Unknown since restart".
- An unknown setting's explanation has the newest restart's time. If that's only suspected, it has the report's time, and the setting whose return added the restart. If several in one report could have, it names the one that was defined first.

### Contact lists
- A list says to send a setting, unless the wanted value was the last thing sent and no report or restart has come since. Then it says to ask for a report. If a line's value is no longer wanted, it says "Don't send", but can still be ticked by someone who already has.
- A list's number is in its address. Any number from 0 to the fleet's latest is a list: the buoy's log and the factory defaults as they stood then. So a change of default takes a number, and "Contact list" then opens that one for every buoy.
- Below a list, anyone can type a number to open that list for the same buoy. For anything that isn't a list's number, the screen says that there's no such list, and stays where it is. That field isn't printed.
- A list is dated, on screen and on paper, by when the buoy's last entry up to its number was recorded. Any kind of entry counts, and if there's none, it has no date. A change of default isn't an entry in any buoy's log.
- After a restore from a backup, a list's number may be another list's, or none's. A screen that's open keeps the lines that it opened with, says that the list is gone, and has "Don't send" on each line that no longer has the same setting, value and unit. If any such line is ticked, nothing is saved, and the operator is told to record the send by hand. The other lines can still be ticked. Reloading, or leaving the screen and coming back, gives the list that has the number now.

### Returns and warnings
- An older value is one that had been reported or sent, or had been wanted and then replaced, before the buoy's last different report. A buoy's first report of a setting is never a return.
- A factory default counts on every buoy, even for reports from before it was entered. An old default still counts for the reports that were recorded before it was changed or cleared, and not for those recorded later, whatever time they're given.
- A send of the older value explains a return if it was made between that different report and the return, or was still waiting to take effect at that report. Each send has its own wait. That ends once the buoy has reported its value, or been sent another, or made two reports of that setting since it that are 24 hours or more apart, going by the minutes that the log shows. The report that shows the return isn't one of the two.
- A return to the wanted value has a warning too, since the buoy has probably restarted. The setting is confirmed all the same.
- A warning is on the buoy's screen and the fleet's, with the times of both reports. If a setting has several unmarked returns, it shows the newest and says how many there are. The fleet counts a buoy with a warning as gone back, and so not as fully confirmed.
- No later report ends a warning, and a recorded restart neither raises nor ends one. But if a strike or a late record means that it wasn't a return, its warning and its suspected restart go.
- A marking covers every return that the screen showed or counted, and no others. If those have changed meanwhile, nothing is marked, and the person is shown them and can press again. The log gets a "Looked into" for each of a setting's returns, and goes on showing them as gone back.
- A return counts as a suspected restart, marked or not, so marking changes no status and no list. That restart has no entry in the log. It's just before the report that showed it, so that report, any later one, and any send that counts as later than it are since the restart.
- Taking a buoy's returns from the oldest, one adds no restart if a recorded or suspected one lies between its two reports: the second is since it, and the first isn't.

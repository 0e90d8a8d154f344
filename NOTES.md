# Notes

## Open questions
- Should a late record of an old default be able to end a warning? A buoy reports 10 at 11:00 and its default, 30, at 12:00, and the default is then changed. If a report of 30 is then recorded for 11:30, that's the one that shows the fall. The old default doesn't count for it, so the warning and its suspected restart go.
- Should a new default be able to move a suspected restart to an earlier time? If it shows a return between another return's two reports, the two are taken for one restart, at the earlier. Both keep their warnings, but a third setting that was reported between them is confirmed again.

## Rules that always hold
Who may do what:
- Only people whom an admin has invited can see anything. They all see the whole fleet and its log.
- A **viewer** changes nothing.
- An **operator** records what was sent, what was reported and that a buoy restarted, and strikes out such a record if it's mistaken.
- An **engineer** says what is wanted, and looks after the lists of buoys and of settings.
- An operator or an engineer can mark a buoy's return to an older value as looked into.
- An **admin** does all of that, and is the only one who may both choose values and record contacts. They also invite people and give them roles. Only admins see email addresses.

What the app promises:
1. A setting is confirmed only when the latest report matches the wanted value, and nothing different has been sent since.
2. Operators can't change what is wanted.
3. A send that's recorded from an old screen keeps the value that the operator saw. One from a list keeps that list's value, however the list was opened and however old its time is.
4. The list for the next contact has every wanted setting that isn't confirmed, and no others.
5. A buoy that has gone back to an older value, with no send to explain it, is pointed out until someone who was told of that return marks it as looked into.
6. Nothing in the log is ever changed or removed. Each entry says who made it and when.
7. Nobody can record a send, a report or a restart that's in the future.
8. A setting that's in a log keeps its kind and its unit, so old values keep their meaning.
9. An engineer never overwrites another's change without being told.
10. No setting is confirmed by a report from before a restart, recorded or suspected.
11. A list keeps its lines and values, whatever restart is recorded, suspected or struck out afterwards. That includes one that a change of factory default adds or takes away.
12. A buoy that falls to a setting's factory default, with no send to explain it, is pointed out.
13. A factory default is never taken for a value that was wanted, sent or reported.
14. No change of factory default ends a warning or undoes a return.
15. Whatever the clock does, no "Just now" record is dated before that buoy's earlier ones, unless they're struck out.
16. A send is logged with the value and unit that the operator saw, or not at all. After a restore from a backup, that's what the screen showed, which may not be what's on paper.

## Other rules
- All times are in UTC.
- "Latest" and "since" go by when a thing happened, and not by when it was recorded. Of two reports in the same minute, the one that was recorded last counts, whether or not their times were typed.
- Within a minute, the log shows entries in the order that they were recorded, except that a send that was typed in afterwards counts as newer than the rest, and such a restart as the newest.
- If a typed time leaves the order of a send and a report in one minute in doubt, the send counts as the later, so a doubt never confirms a setting. In looking for a return to an older value it counts as the earlier, since the report is most likely its answer.
- For confirming, a send from before the latest report counts for nothing. So if 10 is wanted, 20 is sent and 10 is then reported, 10 is confirmed.
- A report may cover only some settings, and says nothing about the rest, unless it shows a return.
- The forms for a report and a send show each setting's name, and its name on the buoy.
- A pasted message fills in the fields by itself. Changing it changes them, and empties those that it no longer mentions, unless they've been typed over.
- A new line or a semicolon ends a part of a pasted message. So does a comma, if a setting's name on the buoy and "=" or ":" come next, in any case and with or without spaces. If a part's value still has such a name and sign, with no letter, digit or underscore just before it, the part fills in nothing and is shown under "Left out".
- If a setting's unit or kind has changed since a sent, reported or wanted value was typed or pasted, nothing on the form is saved. It names each change and keeps what was typed, and the next press saves that with the meanings that were named. A value that's replaced after the change is saved at once, but not one that's only been added to or shortened. A change of name, limits or choices stops nothing.
- A wanted value has to be within the setting's limits. A send or a report needn't be, since it records what happened.
- Numbers are compared by value, so 10 and 10.0 match. Choices ignore case, even those that the setting doesn't list, and other text has to match exactly. If a buoy's log has a choice in several spellings, its table shows the wanted one, or else just one of them.
- Where a value is shown, each space in a run of them is drawn as ␣, and a character that can't be seen as its code, such as ‹U+200B›. "Copy what to send" has the value itself.
- A contact list says to send a setting, unless the wanted value was the last thing sent and no report or restart has come since. Then it says to ask for a report.
- A list's number is in its address, and its lines and values stay the same through reloads. If a value is no longer wanted, its line says "Don't send", but can still be ticked by someone who already has.
- After a restore from a backup, a list's number may be another list's, or none's. A screen that's open keeps the lines that it opened with, says that the list is gone, and has "Don't send" on each line that no longer has the same setting, value and unit. If any such line is ticked, nothing is saved, and the operator is told to record the send by hand. The other lines can still be ticked. Reloading, or leaving the screen and coming back, gives the list that has the number now.
- A list is dated, on screen and on paper, by when the buoy's last entry up to its number was recorded. Any kind of entry counts, and if there's none, it has no date.
- Below a list, anyone can type a number to open that list for the same buoy. Any number from 0 to the fleet's latest is a list: the buoy's as it stood then. For anything else, the screen says that there's no such list, and stays where it is. That field isn't printed.
- "Just now" is the default time, and is when the record reaches the server. So such records have to be entered in the order that they happened, and each form that offers it says so.
- While a buoy has a send, a report or a restart that's dated later than the server's clock, and isn't wholly struck out, no other is recorded for it, even with a typed time. The refusal gives the latest one's minute, and whatever was typed or ticked stays. Striking out, marking and changing what's wanted still work.
- If the start of a typed minute is more than 30 days ago by the server's clock, pressing Record says how many whole days ago it is. Nothing is saved until the operator corrects it, or ticks that it's right and presses again. That covers only that time, and whatever else was typed or ticked stays. An old time that's agreed to counts like any other.
- An older value is one that had been reported or sent, or had been wanted and then replaced, before the buoy's last different report. So is the setting's factory default, on every buoy, even for reports from before it was entered. An old default still counts for the reports that were recorded before it was changed or cleared, even by mistake, and not for those recorded later, whatever time they're given. A buoy's first report of a setting is never a return.
- A setting may have one factory default for the whole fleet, which an engineer can enter, change or clear at any time. It's read and compared like a reported value, so it needn't be within the limits or the choices. If it can't be read, nothing on the form is saved. Everyone sees it in the table of settings and on the setting's screen.
- After a restart, a setting is unknown even if its factory default is the wanted value.
- A list's lines follow the factory defaults as they were at its number. So a change of default takes a number, and "Contact list" then opens that one for every buoy. It isn't an entry in any buoy's log, and doesn't date a list. A list that was printed after a change of default, and before old defaults counted, may have more lines on screen.
- A return is pointed out even if it's to the wanted value, since the buoy has probably restarted. The setting is confirmed all the same.
- A send of the older value explains a return if it was made between that different report and the return, or was still waiting to take effect at that report. Each send has its own wait. That ends once the buoy has reported its value, or been sent another, or made two reports of that setting since it that are 24 hours or more apart, going by the minutes that the log shows. The report that shows the return isn't one of the two.
- Every return in the log has a warning until it's marked as looked into, whatever the buoy reports afterwards. The log goes on showing it as gone back. If a strike or a late record means that it wasn't a return, its warning goes.
- A warning is on the buoy's screen and the fleet's, with the times of both reports. If a setting has several unmarked returns, it shows the newest and says how many there are.
- A restart neither raises a warning nor ends one, and marking a return changes no status and no contact list. The fleet counts a buoy with a warning as gone back, and so not as fully confirmed.
- A marking covers every return that the screen showed or counted, and no others. If those have changed meanwhile, nothing is marked, and the person is shown them and can press again. The log gets a "Looked into" for each of a setting's returns.
- A restart is recorded from a buoy's screen or its contact list, and also stands for a power loss or a swapped board. Its time has the same choices and checks as a report's. It covers every setting, even one that's defined later. The log shows it once, and its striking out too, whichever setting is chosen.
- A send or a report is since a recorded restart if it happened later. If they share a minute and either time was typed, it counts as before, as it does if they share the very instant.
- A return counts as a suspected restart, looked into or not. That's just before the report that showed it, so that report, any later one, and any send that counts as later than it are since the restart. It has no entry in the log, and goes if a strike or a late record undoes the return.
- Taking a buoy's returns from the oldest, one adds no restart if a recorded or suspected one lies between its two reports: the second is since it, and the first isn't. Returns from before this rule count too, so a list that was printed then may have more lines on screen.
- A restart doesn't affect "Nothing wanted", or "Never reported", which means that nothing was sent either. Nor does it affect a setting whose latest report is since every restart. Any other is "Sent, not confirmed" or "Other value sent" if its last send is since every restart, and otherwise "Unknown since restart", which is one to send.
- An unknown setting's explanation has the newest restart's time. If that's only suspected, it has the report's time, and the setting whose return added the restart. If several in one report could have, it names the one that was defined first.
- A struck-out send, report or restart stays in the log, and counts for nothing. Striking out can't be undone, so record it again.
- A setting's limits or choices can't be changed to leave out a value that's wanted on some buoy. Nor can a wanted choice be respelled, as from "burst" to "Burst".
- A logged setting's name on the buoy may change, and it stays confirmed.
- Every buoy has every setting. One with no wanted value is never on a list.
- A buoy is never deleted. A retired one is left out of the fleet's lists and counts, but its log can still be read and added to.
- No two buoys or settings share a name, whatever its case.

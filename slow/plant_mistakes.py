#!/usr/bin/env python3
# Plants one mistake at a time in a copy of the project, and fails unless the named check notices.
# Run it from the project's top. Give it a word to plant only the mistakes whose titles have that.
import pathlib, shutil, subprocess, sys, tempfile

# Each has a title, its file, the right code, the wrong code, and the stet command that has to fail.
MISTAKES = [
    # Like the five that got through when the app was built.
    ("a send typed for the report's minute explains nothing", "src/timeline.stet",
     "if fact.is_time_typed {", "if fact.is_time_typed and fact.number < 0 {",
     "test src/alerts.tests"),
    ("the totals count buoys", "site/src/fleet_screen.stet",
     "buoys.sum(it => it.to_ask_about)", "buoys.count(it => it.to_ask_about > 0)", "test src/fleet.tests"),
    ("a buoy's last report is its oldest", "src/fleet.stet",
     "it.reported?.at).max()", "it.reported?.at).min()", "test src/fleet.tests"),
    ("a send is judged by what's wanted now", "src/history.stet",
     "chapter.entries.filter(it => it.happened_at <= entry.happened_at)", "chapter.entries",
     "test src/history.tests"),
    ("a setting that differs gives the wrong reason", "site/src/words.stet",
     "standing.sent?.value == standing.wanted?.value", "standing.sent is none", "test src/standing.tests"),

    # That the proofs have to find.
    ("any send of a value explains a return", "src/timeline.stet",
     "later_of(@shown[at], @day_before(at - 1))", "later_of(none, @day_before(at - 1))", "prove"),
    ("wait: the return's own report ends a wait", "src/timeline.stet",
     "@day_before(at - 1))", "@day_before(at))", "prove"),
    ("warnings: a marking leaves older returns", "src/alerts.stet", "in 0..most {", "in 0..min(most, 1) {", "prove"),
    ("slip: agreeing covers any time", "src/timing.stet",
     "minute.agreed == Minute { day: minute.day, clock: minute.clock }", "minute.agreed is not none", "prove"),
    ("any mark covers every return", "src/returns.stet",
     "marked.has(reports[i].number)", "marked.size > 0", "prove"),
    ("a list follows later entries", "src/contact.stet",
     "= (Logbook(user, db, buoy_id, number: number),", "= (Logbook(user, db, buoy_id),", "prove"),
    ("restarts: a list follows later ones", "src/contact.stet",
     "Standing(db, then, chapter)", "Standing(db, now, chapter)", "prove"),
    ("restarts: one suspicion accounts for every return", "src/restart.stet",
     "last.report.is_after(it.previous)", "it.report.is_after(last.previous)", "prove"),
    ("restarts: a typed one is put at its minute's start", "src/restart.stet",
     "not fact.is_time_typed and not restart.has_typed_time()", "not fact.is_time_typed", "prove"),
    ("a tick names the newest wanted value", "site/src/contact_form.stet",
     "try line.listed.wanted?.value", "try line.current.wanted?.value", "prove"),
    ("negative numbers sort backwards", "src/numbers.stet",
     "b.padded(width) <= a.padded(width)", "a.padded(width) <= b.padded(width)", "prove"),
    ("a rollout ignores the limits", "src/rollout.stet", "kind.read_wanted(value)", "kind.read(value)", "prove"),
    ("minute: a typed report loses to an exact one", "src/trail.stet",
     "(it.place, it.number)", "(it.at, it.number)", "prove"),
    ("defaults: one isn't an older value", "src/returns.stet",
     "    or defaults.has(value, line.reports[at].number)\n", "", "prove"),
    ("defaults: an old one counts for later reports", "src/defaults.stet",
     "it.number < number {", "it.number < number - 1 {", "prove"),
    ("defaults: a list follows later ones", "src/logbook.stet",
     "returns.all(entries, Defaults(setting, number))", "returns.all(entries, Defaults(setting, none))", "prove"),
    ("defaults: one is read as any text", "src/catalog.stet",
     "read_optional(setting.kind,", "read_optional(:text,", "prove"),
    ("clock: a tick isn't checked", "src/contact.stet",
     "records.check_can_record(user, db, tx, buoy_id)",
     "if ticks.is_empty() { records.check_can_record(user, db, tx, buoy_id) }", "prove"),
    ("rules: an operator adds a buoy", "src/buoys.stet",
     "(tx, :plan)\n  id =", "(tx, :record)\n  id =", "prove"),
    ("meanings: only a form's first value is checked", "src/wanted.stet",
     "db, filled_in, typed_for)", "db, filled_in[..min(filled_in.size, 1)], typed_for)", "prove"),
    ("restore: a tick's unit is ignored", "src/contact.stet",
     "and unit == tick.unit", "and unit.size >= 0", "prove"),

    # That the generated stories have to find.
    ("stories: a struck-out report counts", "src/trail.stet",
     "if struck.has(entry.number) {", "if struck.has(entry.number) and entry.act is :send(_) {",
     "test --thorough src/stories.tests"),
    ("stories: a send that was replaced still waits", "src/timeline.stet",
     "if came_first(send, previous) {", "if came_first(send, previous) and send.number < 0 {",
     "test --thorough src/stories.tests"),
    ("stories: looking into a return marks the wrong report", "src/alerts.stet",
     "shown.setting_id, :review(number))", "shown.setting_id, :review(min(number, shown.warning.previous.number)))",
     "test --thorough src/stories.tests"),
    ("stories: a list doesn't say that it's missing a setting", "src/contact.stet",
     "is_missing_one = true", "is_missing_one = lines.size > 0", "test --thorough src/stories.tests"),
    ("stories: a list's number leaves out a setting", "src/rows.stet",
     "max(last, row.key().2)", "row.key().2", "test --thorough src/stories.tests"),
    ("stories: a typed send is put at its minute's start", "src/contact.stet",
     "timing.of_send(when, tx.now)", "timing.of_report(when, tx.now)", "test --thorough src/stories.tests"),
    ("minute: that a time was typed isn't saved", "src/stamps.stet",
     "is_time_typed: @happened.is_typed", "is_time_typed: false", "test --thorough src/stories.tests"),
    ("restarts: a send from before a suspected one counts", "src/restart.stet",
     "send.at >= it.report.at", "send.at >= it.previous.at", "test --thorough src/stories.tests"),
    ("restarts: the oldest suspicion is given", "src/restart.stet",
     "if @suspected.last() is", "if @suspected.first() is", "test --thorough src/stories.tests"),
    ("defaults: a list leaves out the one at its own number", "src/defaults.stet",
     "it.number <= last)", "it.number < last)", "test --thorough src/stories.tests"),
    ("defaults: the log uses the first", "src/history.stet",
     "typed, none)", "typed, setting.defaults.first()?.number)", "test --thorough src/stories.tests"),
    ("defaults: only the first change makes a newer list", "src/catalog.stet",
     "setting.defaults.last()", "setting.defaults.first()", "test --thorough src/stories.tests"),

    # That the rest of the tests have to find.
    ("a rollout overwrites another's change", "src/rollout.stet",
     "if old_value != target.was {", "if old_value is none and target.was is not none {", "test src/races.tests"),
    ("new limits leave out a wanted value", "src/catalog.stet",
     "is some(value) and not kind.allows(value)", "is some(value) and not kind.allows(value) and buoy.is_retired",
     "test src/races.tests"),
    ("a buoy's details are overwritten", "src/buoys.stet",
     "details = edited.over(one(user, db, id))",
     "details = edited.over(one(user, db, id)) catch _ { one(user, db, id) }", "test src/buoys.tests"),
    ("a list's send ignores its typed time", "site/src/contact_form.stet",
     "number, @ticks, form)", 'number, @ticks, :now, "")', "test src/contact.tests"),
    ("a list's copy has what's done", "site/src/contact_screen.stet",
     "if line.todo is :send {", "if line.todo is :send | :done {", "test src/contact.tests"),
    ("a retired buoy's wanted value is left outside the limits", "src/catalog.stet",
     "is some(value) and not kind.allows(value)", "is some(value) and not kind.allows(value) and not buoy.is_retired",
     "test src/wanted.tests"),
    ("a line shows the newest wanted value", "site/src/contact_form.stet",
     "wish = line.listed.wanted else return", "wish = line.current.wanted else return", "test src/contact.tests"),
    ("a send typed by hand is put at its minute's start", "src/records.stet",
     "timing.of_send(recording.when", "timing.of_report(recording.when", "test src/records.tests"),
    ("warnings: the fleet's screen shows one at most", "site/src/fleet_screen.stet",
     "if not buoy.warnings.is_empty() {",
     "if buoy.id == @fleet.active.first_where(it => not it.warnings.is_empty())?.id {", "test src/fleet.tests"),
    ("warnings: each names only its first setting", "site/src/gone_back.stet",
     "for shown in warnings {", "for shown in warnings[..1] {", "test src/fleet.tests"),
    ("warnings: their total counts settings", "site/src/fleet_screen.stet",
     "buoys.count(it => it.condition is :gone_back)", "buoys.sum(it => it.warnings.size)", "test src/fleet.tests"),
    ("wait: a day isn't enough", "src/timeline.stet", "it.place >= 24h)", "it.place > 24h)", "test src/alerts.tests"),
    ("slip: an unticked box still agrees", "site/src/when_fields.stet",
     "if checked { doubt.about } else { none }", "doubt.about", "test src/timing.tests"),
    ("a typed number leaves for a list that isn't there", "site/src/contact_screen.stet",
     "Server.contact.list(buoy_id, number)", "Server.contact.list(buoy_id, 0)", "test src/contact.tests"),
    ("restarts: a list is dated by when its last entry happened", "src/contact.stet",
     "last_entry()?.recorded_at", "last_entry()?.happened_at", "test src/contact.tests"),
    ("defaults: one has to be within the limits", "src/catalog.stet",
     "kind.read(typed) catch", "kind.read_wanted(typed) catch", "test src/catalog.tests"),
    ("a strike stops after its first setting", "src/records.stet",
     "setting_id, :strike(number))", "setting_id, :strike(number))\n    if setting_ids.size > 1 { return }", "test src/history.tests"),
    ("meanings: a value follows its setting as it's typed on", "site/src/meanings.stet",
     "text.starts_with(was) or was.starts_with(text)", "text == was", "test src/meanings.tests"),
    ("restore: an open list follows its number", "site/src/contact_screen.stet",
     "lines={@opened.lines}", "lines={@list?.lines else []}", "test src/restore.tests"),
    ("paste: the end of a longer word is taken for a code", "site/src/pasted.stet",
     " or char == '_'", "", "test site/src/pasted.tests"),
    ("paste: a new message empties what was typed by hand", "site/src/record_forms.stet",
     "said.is_empty() and is_typed_over", "said.is_empty() and is_typed_over and i > 0",
     "test --thorough src/records.tests"),
]


def stet(command, folder):
    return subprocess.run(["stet", *command.split()], cwd=folder, capture_output=True).returncode


def outcome(folder, name, right, wrong, command):
    file = folder / name
    original = file.read_text()
    if original.count(right) != 1:
        return "OUT OF DATE"
    if stet(command, folder) != 0:
        return "FAILS ALREADY"
    file.write_text(original.replace(right, wrong))
    try:
        if stet("check", folder) != 0:
            return "DOESN'T COMPILE"
        return "GOT THROUGH" if stet(command, folder) == 0 else "caught"
    finally:
        file.write_text(original)


with tempfile.TemporaryDirectory() as temporary:
    folder = pathlib.Path(temporary)
    for name in subprocess.check_output(["git", "ls-files"], text=True).splitlines():
        (folder / name).parent.mkdir(parents=True, exist_ok=True)
        shutil.copy(name, folder / name)

    outcomes = []
    for title, *mistake in MISTAKES:
        if all(word in title for word in sys.argv[1:]):
            outcomes.append(outcome(folder, *mistake))
            print(f"{outcomes[-1]:16} {title}", flush=True)
    sys.exit(0 if set(outcomes) == {"caught"} else 1)

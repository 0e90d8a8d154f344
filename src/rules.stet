// The rules that every change has to follow, table by table. Those that have a `proved require` are
// also proved for every mutation.
part of state

// The rules don't use access.stet's table of who may do what, so a mistake there can't weaken them.
fn acts_as(role: Role, tx: Tx) -> Bool { tx.role == role.rank() or tx.role == Role.admin.rank() }

fn rules_for_names(before: State, after: State, edit tx: Tx) {
  State { names, .. } = after
  only_own_name = names.all_changes(before.names, (member_id, _, _) => member_id == tx.user_id)
  tx.guard_rule("only an admin can set someone else's name", only_own_name or acts_as(:admin, tx))
}

fn rules_for_buoys(before: State, after: State, edit tx: Tx) {
  State { buoys, .. } = after
  buoys_kept =
    buoys.all_changes(before.buoys, (_, _, buoy) => acts_as(:engineer, tx) and buoy is not none)
  kept_buoys = tx.keeps_rule("only an engineer changes a buoy, and none is removed", buoys_kept)
  proved require kept_buoys
}

fn rules_for_settings(before: State, after: State, edit tx: Tx) {
  State { buoys, settings, log, last_number, .. } = after
  settings_kept = settings.all_changes(before.settings, (_, _, _) => acts_as(:engineer, tx))
  kept_settings = tx.keeps_rule("only an engineer changes a setting", settings_kept)
  proved require kept_settings

  meanings_stay = settings.all_changes(before.settings, (id, was, now) => {
    previous = was else return true
    not after.is_logged(id) or (now is some(next) and next.kind.means_the_same_as(previous.kind))
  })

  kept_meanings = tx.keeps_rule("a setting that's in a log keeps its meaning", meanings_stay)
  proved require kept_meanings

  defaults_stay = settings.all_changes(before.settings, (_, was, now) => {
    (earlier, all) = (was?.defaults else [], now?.defaults else return true)
    earlier.size <= all.size
      and all[..earlier.size] == earlier
      and all[earlier.size..].all(it => before.last_number < it.number <= last_number)
  })

  kept_defaults = tx.keeps_rule("a change of factory default takes a new number", defaults_stay)
  proved require kept_defaults

  limits_fit = settings.all_changes(before.settings, (id, _, now) => {
    setting = now else return true
    buoys.all().keys().all(buoy_id => {
      value = trail.wanted(log.all().under((buoy_id, id)).values()) else return true
      setting.kind.allows(value)
    })
  })

  tx.guard_rule("a setting's limits leave out no value that's wanted", limits_fit)
}

fn rules_for_the_log(before: State, after: State, edit tx: Tx) {
  State { log, last_number, .. } = after
  log_is_fixed = log.all_old_rows(before.log, _ => false)
  kept_log = tx.keeps_rule("nothing in the log is changed or removed", log_is_fixed)
  proved require kept_log

  by_right_role = log.all_new_values(
    before.log,
    entry => entry.act,
    act => match act {
      :want(_) => acts_as(:engineer, tx)
      :send(_) | :report(_) | :strike(_) => acts_as(:operator, tx)
      :review(_) => acts_as(:engineer, tx) or acts_as(:operator, tx)
      :restart => false
    },
  )

  kept_roles = tx.keeps_rule("engineers say what is wanted, and operators record", by_right_role)
  proved require kept_roles

  // An Entry's own type keeps what happened from being later than its record.
  signed_and_dated = log.all_new_values(
    before.log,
    entry => (entry.author_id, entry.recorded_at),
    signature => signature == (tx.user_id, tx.now),
  )
  kept_signatures = tx.keeps_rule("an entry says who made it and when", signed_and_dated)
  proved require kept_signatures

  numbered_in_order = last_number >= before.last_number
    and log.all_changes(before.log, (key, _, entry) => {
      entry?.number == key.2 and before.last_number < key.2 <= last_number
    })

  kept_order = tx.keeps_rule("a new entry's number is above all earlier ones", numbered_in_order)
  proved require kept_order
}

fn rules_for_what_entries_say(before: State, after: State, edit tx: Tx) {
  State { settings, log, .. } = after
  sent_as_listed = log.all_changes(before.log, (key, _, entry) => {
    listed = entry?.copied_from else return true
    entry?.act is some(:send(value)) and log.get((key.0, key.1, listed))?.act == :want(value)
  })

  kept_listed_values =
    tx.keeps_rule("a send from a list has the value that was on it", sent_as_listed)
  proved require kept_listed_values

  wants_fit = log.all_changes(before.log, (key, _, entry) => {
    some(:want(some(value))) = entry?.act else return true
    settings.get(key.1) is some(setting) and setting.kind.allows(value)
  })

  kept_wants = tx.keeps_rule("a newly wanted value is within its setting's limits", wants_fit)
  proved require kept_wants

  // A mark for a number that's still to come would hide a record that nobody has seen.
  marks_fit = log.all_changes(before.log, (key, _, entry) => match entry?.act {
    some(:strike(number)) =>
      before.log.get((key.0, key.1, number))?.act is some(:send(_) | :report(_))
    some(:review(number)) => before.log.get((key.0, key.1, number))?.act is some(:report(_))
    else => true
  })

  tx.guard_rule("only what's already in the log is struck out or looked into", marks_fit)
}

fn rules_for_restarts(before: State, after: State, edit tx: Tx) {
  State { restart_log, last_number, .. } = after
  restarts_are_fixed = restart_log.all_old_rows(before.restart_log, _ => false)
  kept_restarts = tx.keeps_rule("no restart is changed or removed", restarts_are_fixed)
  proved require kept_restarts

  restarts_are_stamped = restart_log.all_changes(before.restart_log, (key, _, row) => {
    entry = row else return true
    acts_as(:operator, tx)
      and entry.act is :restart | :strike(_)
      and (entry.author_id, entry.recorded_at, entry.number) == (tx.user_id, tx.now, key.1)
      and before.last_number < entry.number <= last_number
  })

  kept_stamps =
    tx.keeps_rule("an operator signs, dates and numbers each restart", restarts_are_stamped)
  proved require kept_stamps

  strikes_fit = restart_log.all_changes(before.restart_log, (key, _, entry) => {
    some(:strike(number)) = entry?.act else return true
    before.restart_log.get((key.0, number))?.act is some(:restart)
  })

  tx.guard_rule("only a restart that's already in the log is struck out", strikes_fit)
}

// What a contact list promises across later changes.
part of contact

// Whatever is recorded later, a numbered list has the same settings and values, and each line names
// the same wanted entry.
pub proof fn a_list_never_changes(
  user: User,
  before: State,
  after: State,
  buoy_id: Text,
  number: EntryNumber,
) {
  require before.is_valid() and after.is_valid() and after.follows(before)
  require before.has_reached(number)
  claim if list(user, before, buoy_id, number) returns was
      and list(user, after, buoy_id, number) returns now {
    was.is_within(now) and now.is_within(was)
  }

  if list(user, before, buoy_id, number) returns was
      and list(user, after, buoy_id, number) returns now {
    prove every line in was.lines { after.defined(line.listed.setting.id) is not none } by {
      what_is_listed_is_logged(user, before, buoy_id, line.listed.setting.id, number)
    }

    prove every line in now.lines { before.defined(line.listed.setting.id) is not none } by {
      what_is_listed_is_logged(user, after, buoy_id, line.listed.setting.id, number)
    }

    prove every id: Text {
      if before.defined(id) is not none and after.defined(id) is not none {
        is_listed_alike(user, before, after, buoy_id, id, number)
      }
    } by {
      a_line_never_changes(user, before, after, buoy_id, id, number)
    }

    prove every line in was.lines {
      was_in_doubt(user, after, buoy_id, line.listed.setting.id, number)
    }

    prove every line in now.lines {
      was_in_doubt(user, before, buoy_id, line.listed.setting.id, number)
    }

    prove every line in was.lines {
      every other in now.lines {
        if line.listed.setting.id == other.listed.setting.id {
          are_alike(line.listed, other.listed)
        }
      }
    }
  }
}

spec fn ContactList.is_within(self, other: ContactList) -> Bool {
  every line in @lines {
    any it in other.lines { are_alike(line.listed, it.listed) }
  }
}

spec fn are_alike(one: Standing, another: Standing) -> Bool {
  one.setting.id == another.setting.id
    and one.status == another.status
    and one.wanted?.value == another.wanted?.value
    and one.wanted?.number == another.wanted?.number
}

proof fn what_is_listed_is_logged(
  user: User,
  db: State,
  buoy_id: Text,
  id: Text,
  number: EntryNumber,
) {
  require db.is_valid() and was_in_doubt(user, db, buoy_id, id, number)
  claim any at: EntryNumber { at <= number and db.logged(buoy_id, id, at) is not none }
}

spec fn is_listed_alike(
  user: User,
  before: State,
  after: State,
  buoy_id: Text,
  id: Text,
  number: EntryNumber,
) -> Bool {
  one = trail.as_of(before.trail(user, buoy_id, id), number)
  another = trail.as_of(after.trail(user, buoy_id, id), number)
  was_in_doubt(user, before, buoy_id, id, number) == was_in_doubt(user, after, buoy_id, id, number)
    and trail.last_want(one) == trail.last_want(another)
    and trail.wanted(one) == trail.wanted(another)
    and if before.defined(id) is some(was) and after.defined(id) is some(now) {
      status.status_of(
        spelling.unified(was.kind, one),
        Logbook(user, before, buoy_id, number: number).restarts,
      )
        == status.status_of(
          spelling.unified(now.kind, another),
          Logbook(user, after, buoy_id, number: number).restarts,
        )
    }
}

proof fn a_line_never_changes(
  user: User,
  before: State,
  after: State,
  buoy_id: Text,
  id: Text,
  number: EntryNumber,
) {
  require before.is_valid() and after.is_valid() and after.follows(before)
  require before.has_reached(number)
  claim is_listed_alike(user, before, after, buoy_id, id, number)

  one = trail.as_of(before.trail(user, buoy_id, id), number)
  another = trail.as_of(after.trail(user, buoy_id, id), number)
  trail.order_is_ignored(one, another)
  first = one.first() else {
    prove trail.wanted(one) is none and trail.wanted(another) is none
    return
  }

  // A setting that's in the log is still there, and is of the same kind.
  prove before.logged(buoy_id, id, first.number) == first
  (some(was), some(now)) = (before.defined(id), after.defined(id)) else return
  prove now.kind.means_the_same_as(was.kind)
  prove spelling.unified(now.kind, another) == spelling.unified(was.kind, another)
  spelling.order_is_ignored(was.kind, one, another)

  (book, later_book) =
    (Logbook(user, before, buoy_id, number: number), Logbook(user, after, buoy_id, number: number))
  logbook.past_restarts_never_change(user, before, after, buoy_id, number, book, later_book)
  status.order_is_ignored(
    spelling.unified(was.kind, one),
    spelling.unified(was.kind, another),
    book.restarts,
  )
  status.order_of_restarts_is_ignored(
    spelling.unified(was.kind, another),
    book.restarts,
    later_book.restarts,
  )
}

// Every line shows a value, and the entry that it names wants just that value on this buoy. So
// `record_sent` finds that value for the line's tick, however much later it comes.
pub proof fn a_tick_names_the_listed_value(
  user: User,
  db: State,
  later: State,
  buoy_id: Text,
  number: EntryNumber,
) {
  require db.is_valid() and later.follows(db)
  claim if list(user, db, buoy_id, number) returns shown {
    every line in shown.lines { line.names_its_value(later, buoy_id) }
  }

  if list(user, db, buoy_id, number) returns shown {
    prove every line in shown.lines { line.names_its_value(later, buoy_id) } by {
      a_line_names_its_value(user, db, later, buoy_id, number, line)
    }
  }
}

spec fn Line.names_its_value(self, db: State, buoy_id: Text) -> Bool {
  @listed.wanted is some(wish)
    and db.logged(buoy_id, @listed.setting.id, wish.number)?.act is some(:want(some(value)))
    and value == wish.value
}

proof fn a_line_names_its_value(
  user: User,
  db: State,
  later: State,
  buoy_id: Text,
  number: EntryNumber,
  line: Line,
) {
  require db.is_valid() and later.follows(db) and line.is_right(user, db, buoy_id, number)
  require was_in_doubt(user, db, buoy_id, line.listed.setting.id, number)
  claim line.names_its_value(later, buoy_id)

  entries = trail.as_of(db.trail(user, buoy_id, line.listed.setting.id), number)
  prove trail.has_distinct_numbers(entries)
}

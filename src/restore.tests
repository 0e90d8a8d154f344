// After a restore from a backup, numbers are used again, so a list's number can stand for another.
import test_tabs { css }
import server/scenarios { kill, main_host, start, wait }
import ./main { play }
import ./screens { column, press }
import ./team { Team }

with scenarios

type Backup = Map<Text, List<u8>>

fn back_up() -> Backup {
  kill()
  files = main_host().edit_disk((edit disk) => copy disk.files)
  start([])
  files
}

fn restore(backup: Backup) {
  kill()
  main_host().edit_disk((edit disk) => { disk.files = backup })
  start([])
}

const gone = "Nothing was saved, since this list is gone. A backup may have been restored. Record the send by hand."

test "a tick on a list that a restore has replaced saves nothing" with test_tabs {
  set_time_limit(2m)
  is_offline = each(true, false)
  play(() => {
    team = Team()
    backup = back_up()
    team.want("Rockall", "every=10")
    tab = team.open_list("Rockall")
    tab.click("Select Interval")
    if is_offline { tab.set_network(:offline) }
    restore(backup)
    team.want("Rockall", "every=60")
    wait(1m)
    press(tab, "Record 1 as sent")
    expect team.logged("Rockall") == ["want 60 min"] and tab.is_visible(gone)
    expect column(tab, 3) == ["Don't send"] and column(tab, 4) == ["10 min"]
    expect tab.is_visible("This list is gone.") and not tab.is_visible("Copy what to send")

    fresh = team.open_list("Rockall")
    expect fresh.address() == tab.address()
    expect column(fresh, 3) == ["Send"] and column(fresh, 4) == ["60 min"]
  })
}

// What takes the place of list 2, which had Interval 10 min and Mode burst.
type Instead = another_value | another_unit | no_line | an_empty_list | no_list | the_same_lines

test "whatever a restore does to a ticked line, nothing else is logged for it" with test_tabs {
  set_time_limit(3m)
  (instead, is_offline) = (Instead.all[each(0..6)], each(true, false))
  play(() => {
    team = Team()
    backup = back_up()
    for values in ["every=10", "mode=burst"] { team.want("Rockall", values) }
    tab = team.open_list("Rockall")
    for setting in ["Interval", "Mode"] { tab.click("Select {setting}") }
    if is_offline { tab.set_network(:offline) }
    restore(backup)
    wait(1m)
    if instead is :another_unit {
      team.redefine("every", (edit it) => { it.unit = "s" })
    }

    wishes: List<Text> = match instead {
      :another_value => ["every=10 mode=burst", "every=60"]
      :another_unit | :the_same_lines => ["mode=burst", "every=10"]
      :no_line => ["relay=north", "mode=burst"]
      :an_empty_list => ["every=10", "every="]
      :no_list => ["every=10 mode=burst"]
    }

    for values in wishes { team.want("Rockall", values) }
    wait(1m)
    press(tab, "Record 2 as sent")
    sends = team.logged("Rockall").filter(it => it.starts_with("send"))
    expect sends == if instead is :the_same_lines { ["send 10 min", "send burst"] } else { [] }
    expect tab.is_visible(gone) == (instead is not :the_same_lines)
    expect tab.is_visible("This list is gone.") == (instead is not :the_same_lines)
    expect column(tab, 4) == ["10 min", "burst"]
  })
}

test "a line that a restore left as it was can still be ticked, and the rest recorded by hand"
    with test_tabs {
  play(() => {
    team = Team()
    backup = back_up()
    team.want("Rockall", "every=10 mode=burst")
    tab = team.open_list("Rockall")
    restore(backup)
    team.want("Rockall", "every=60 mode=burst")
    wait(1m)
    tab.click("Select Mode")
    tab.click("Record 1 as sent")
    tab.click("I sent something else")
    tab.type("Interval", "10")
    tab.click("Record")
    expect team.logged("Rockall")[..2] == ["send 10 min", "send burst"]

    tab.click("Go to the buoy")
    tab.click("Contact list")
    expect column(tab, 3) == ["Send", "Ask for a report"] and column(tab, 4) == ["60 min", "burst"]
  })
}

test "a reload after a restore doesn't tick the list that has the number now" with test_tabs {
  play(() => {
    team = Team()
    backup = back_up()
    team.want("Rockall", "every=10")
    tab = team.open_list("Rockall")
    tab.click("Select Interval")
    restore(backup)
    team.want("Rockall", "every=60")
    tab.reload()
    expect column(tab, 4) == ["60 min"] and not tab.is_checked("Select Interval")
  })
}

// README.md lists this under "Limits".
test "a strike from before a restore falls on the entry that has its number now" with test_tabs {
  play(() => {
    team = Team()
    backup = back_up()
    team.report("Rockall", "every=10")
    tab = team.open("Rockall")
    tab.click("Strike out entry 1")
    tab.click("Interval: 10 min")
    tab.type("What was wrong?", "That was Faroe's")
    tab.set_network(:offline)
    restore(backup)
    team.send("Rockall", "every=60")
    tab.click(css("dialog .primary"))
    tab.set_network(:ok)
    wait(10s)
    expect team.logged("Rockall") == ["strike 60 min", "send 60 min"]
  })
}

// After a restore from a backup, numbers are used again, so a list's number can stand for another.
import test_tabs { BrowserTab }
import server/scenarios { kill, main_host, start, wait }
import ./main { play }
import ./meanings { logged, press }
import ./standing { column }
import ./team { Team }

with scenarios

type Backup = Map<Text, List<u8>>

fn back_up() -> Backup {
  kill()
  files = main_host().edit_disk((edit disk) => copy disk.files)
  start([])
  files
}

fn restore(backup: Backup) {
  kill()
  main_host().edit_disk((edit disk) => { disk.files = backup })
  start([])
}

fn open_list(team: Team) -> BrowserTab {
  tab = team.omar.open_tab("/buoys/{team.id("Rockall")}")
  tab.click("Contact list")
  tab
}

const gone = "Nothing was saved, since this list is gone. A backup may have been restored. Record the send by hand."

test "a tick on a list that a restore has replaced saves nothing" with test_tabs {
  set_time_limit(2m)
  is_offline = each(true, false)
  play(() => {
    team = Team()
    backup = back_up()
    team.want("Rockall", "every=10")
    tab = open_list(team)
    tab.click("Select Interval")
    if is_offline { tab.set_network(:offline) }
    restore(backup)
    team.want("Rockall", "every=60")
    wait(1m)
    press(tab, "Record 1 as sent")
    expect logged(team) == ["want 60 min"] and tab.is_visible(gone)

    fresh = open_list(team)
    expect fresh.address() == tab.address()
    expect column(fresh, 3) == ["Send"] and column(fresh, 4) == ["60 min"]
  })
}

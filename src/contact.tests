import calls { ExportCall }
import tasks
import test_tabs { BrowserTab, css, role }
import server/scenarios { kill, start, wait }
import ./main { play }
import ./people { invited }
import ./rollout { Target }
import ./screens { column, type_time }
import ./team { Team, on_march }

with scenarios

// Returns the call that ticks an interval of 10 on the list that's current.
fn tick_interval(team: Team) -> ExportCall<()> {
  number = team.list_number("Rockall")
  tick = Tick { setting_id: team.id("every"), value: "10", unit: "min" }
  Server.contact.record_sent(team.id("Rockall"), number, [tick], :now, "")
}

fn interval(team: Team) -> Standing { copy team.standings("Rockall")[0] }

test "the list has what differs or is uncertain, with the sends first" with test_tabs {
  play(() => {
    team = Team()
    team.want("Rockall", "every=10 mode=burst relay=north", "Storm season")
    team.report("Rockall", "every=30 mode=burst relay=south")
    team.send("Rockall", "every=10")
    tab = team.open_list("Rockall")
    expect column(tab, 2) == ["Relay", "Interval"]
    expect column(tab, 3) == ["Send", "Ask for a report"]
    expect column(tab, 4) == ["north", "10 min"]
    expect tab.count(css("small", text: "Storm season")) == 2
    tab.click("Copy what to send")
    expect tab.copied() == "relay=north"
  })
}

test "an operator works through a list, and the next one is empty" with test_tabs {
  play(() => {
    team = Team()
    team.want("Rockall", "every=10 mode=burst")
    tab = team.open_list("Rockall")
    tab.click("Record as sent")
    expect tab.is_visible("Tick the settings that you sent.")
    tab.click("Select Mode")
    tab.click("Record 1 as sent")
    expect column(tab, 5) == ["Never reported", "Sent, not confirmed"]
    expect column(tab, 3) == ["Send", "Ask for a report"]
    expect not tab.is_checked("Select Mode") and not tab.is_visible("Open the newer list")

    tab.click("Record a report")
    tab.type("Interval", "10")
    tab.type("Mode", "burst")
    tab.click("Record")
    expect column(tab, 5) == ["Confirmed", "Confirmed"] and column(tab, 3) == ["Done", "Done"]
    expect team.open_list("Rockall").is_visible("This list has nothing to send or to ask about.")
  })
}

test "a send from an old screen keeps the value that the operator saw" with test_tabs {
  set_time_limit(2m)
  play(() => {
    team = Team()
    team.want("Rockall", "every=10")
    tab = team.open_list("Rockall")
    team.want("Rockall", "every=60")
    wait(5s)
    if each(false, true) { tab.reload() }
    expect column(tab, 4) == ["10 min"] and tab.is_visible("erin now wants 60 min.")
    expect column(tab, 3) == ["Don't send"] and not tab.is_visible("Copy what to send")
    tab.click("Select Interval")
    tab.click("Record 1 as sent")
    expect interval(team).sent?.value == "10" and interval(team).wanted?.value == "60"
    expect column(tab, 5) == ["Other value sent"]

    tab.click("Open the newer list")
    expect column(tab, 4) == ["60 min"] and not tab.is_visible("Open the newer list")
  })
}

test "a list says when it's missing a setting, or has one that's no longer wanted" with test_tabs {
  set_time_limit(2m)
  play(() => {
    team = Team()
    team.want("Rockall", "every=10")
    tab = team.open_list("Rockall")
    change = each("mode=burst", "every=")
    team.want("Rockall", change)
    wait(5s)
    expect column(tab, 4) == ["10 min"] and tab.is_visible("Open the newer list")
    expect tab.is_visible("This is no longer wanted.") == (change == "every=")
  })
}

test "an old list's send unconfirms a newer value, even once the server has been restarted" {
  play(() => {
    team = Team()
    team.want("Rockall", "every=10")
    old_screen = tick_interval(team)
    team.want("Rockall", "every=60")
    team.report("Rockall", "every=60")
    kill()
    start([])
    expect interval(team).status is :confirmed
    team.omar.send(old_screen)
    expect interval(team).status is :other_sent
  })
}

test "a send keeps its value if an engineer changes it at the same moment" {
  play(() => {
    team = Team()
    team.want("Rockall", "every=10")
    call = tick_interval(team)
    simulate(only: [], () => {
      _ = tasks.map_index(2, i => if i == 0 {
        team.omar.send(call)
      } else {
        team.want("Rockall", "every=60")
      })

      expect interval(team).sent?.value == "10" and interval(team).wanted?.value == "60"
    })
  })
}

test "a send is logged once, whatever the network does" with test_tabs {
  set_time_limit(2m)
  play(() => {
    team = Team()
    team.want("Rockall", "every=10")
    tab = team.open_list("Rockall")
    tab.click("Select Interval")
    tab.set_network(each(:lost_request(1), :lost_reply(1), :repeat(5s)))
    tab.click("Record 1 as sent")
    wait(45s)
    expect interval(team).sent?.number == 2 and column(tab, 4) == ["10 min"]
  })
}

test "an engineer can read a list, but not tick it off" with test_tabs {
  play(() => {
    team = Team()
    team.want("Rockall", "every=10")
    tab = team.erin.open_tab("{team.address("Rockall")}/list/1")
    expect column(tab, 3) == ["10 min"] and not tab.is_visible("Record as sent")
    expect team.erin.send(tick_interval(team)) fails e and e.message.starts_with("Only an operator")
  })
}

test "neither a list nor a tick can be made up" {
  play(() => {
    team = Team()
    team.want("Rockall", "every=10")
    team.report("Rockall", "every=30")
    expect team.omar.send(Server.contact.list(team.id("Rockall"), each(-1, 3))) fails e
      and e.message == "There's no such list."
    for (buoy, number, code, value, unit) in [
      ("Rockall", 2, "every", "30", "min"),
      ("Rockall", 2, "every", "10", "s"),
      ("Rockall", 2, "mode", "10", "min"),
      ("Rockall", 0, "every", "10", "min"),
      ("Rockall", 3, "every", "10", "min"),
      ("Faroe", 1, "every", "10", "min"),
    ] {
      ticks = [Tick { setting_id: team.id(code), value, unit }]
      expect team.omar.send(
        Server.contact.record_sent(team.id(buoy), number, ticks, :now, "")
      ) fails e
        and e.kind is :not_found
        and e.message.contains("this list is gone")
    }
  })
}

test "two ticks for one setting are refused, so that neither is quietly dropped" {
  play(() => {
    team = Team()
    team.want("Rockall", "every=10")
    ticks = List.filled(2, Tick { setting_id: team.id("every"), value: "10", unit: "min" })
    expect team.omar.send(
      Server.contact.record_sent(team.id("Rockall"), 1, ticks, :now, "")
    ) fails e and e.message == "A setting is ticked twice."
    expect interval(team).sent is none
  })
}

test "a line that was ticked before an engineer's change keeps its value too" with test_tabs {
  play(() => {
    team = Team()
    team.want("Rockall", "every=10")
    tab = team.open_list("Rockall")
    tab.click("Select Interval")
    team.want("Rockall", "every=60 mode=burst")
    wait(5s)
    expect tab.is_visible("erin now wants 60 min.")
    tab.click("Record 1 as sent")
    expect interval(team).sent?.value == "10"
    expect team.statuses("Rockall") == [:other_sent, :never_reported, :nothing_wanted]
  })
}

test "a tick can be backdated, and only what's still to send is copied" with test_tabs {
  play(() => {
    team = Team()
    team.want("Rockall", "every=10 mode=burst relay=north")
    tab = team.open_list("Rockall")
    team.report("Rockall", "every=30 mode=burst", on_march(1, "08:30"))
    wait(5s)
    tab.click("Select Interval")
    type_time(tab, "2027-03-01", "08:00")
    tab.type("Note on the send", "By radio")
    tab.click("Record 1 as sent")

    // The report came after that send, so it didn't take.
    expect column(tab, 3) == ["Send", "Done", "Send"]
    tab.click("Copy what to send")
    expect tab.copied() == "every=10\nrelay=north"
    expect team.events("Rockall").last()?.note == "By radio"
  })
}

test "a list doesn't show one text and log another" with test_tabs {
  play(() => {
    team = Team()
    targets = [Target { buoy_id: team.id("Rockall"), was: none }]
    team.erin.send(
      Server.rollout.want_on_each(team.id("relay"), targets, team.meanings(), "STN  42", "")
    )
    expect column(team.open_list("Rockall"), 4) == ["STN␣␣42"]
  })
}

const number_field = "Open a list by its number"

fn type_number(tab: BrowserTab, typed: Str) {
  tab.type(number_field, typed)
  expect not tab.is_visible("There's no such list.")
  tab.click("Open")
}

// Returns the list's number, as it's printed.
fn print(tab: BrowserTab) -> Text {
  tab.set_printing(true)
  heading = copy tab.texts(css("main > header p"))[0]
  expect not tab.is_visible(number_field) and not tab.is_visible(role(:button, "Open"))
  tab.set_printing(false)
  heading.cut('.').0.strip_prefix("List ") else panic("a list has its number")
}

test "an operator gets back to a printed list by its number" with test_tabs {
  play(() => {
    team = Team()
    team.want("Rockall", "every=10")
    on_paper = print(team.open_list("Rockall"))
    team.want("Rockall", "every=20")
    tab = team.open_list("Rockall")
    expect column(tab, 4) == ["20 min"]
    type_number(tab, on_paper)
    expect column(tab, 4) == ["10 min"] and column(tab, 3) == ["Don't send"]
    tab.click("Select Interval")
    tab.click("Record 1 as sent")
    expect interval(team).sent?.value == "10"
  })
}

test "anything but a list's number is refused, and the screen stays as it was" with test_tabs {
  set_time_limit(2m)
  play(() => {
    team = Team()
    team.want("Rockall", "every=10")
    tab = team.open_list("Rockall")
    address = tab.address()
    tab.click("Select Interval")
    for typed in [
      "999999",
      "-1",
      "abc",
      "2",
      "",
      "1.0",
      "1e0",
      "1/..",
      "9007199254740993",
      "9".repeat(30),
    ] {
      type_number(tab, typed)
      expect tab.is_visible("There's no such list.") and tab.address() == address
      expect column(tab, 4) == ["10 min"] and tab.is_checked("Select Interval")
    }
  })
}

test "whichever printed list is opened from whichever other, its ticks log what's on the paper"
    with test_tabs {
  set_time_limit(3m)
  (from, to) = (each(0..3), each(0..3))
  play(() => {
    team = Team()
    tab = team.omar.open_tab("/")
    wishes = [("10", "burst"), ("20", "burst"), ("10", "steady")]
    var numbers = List<Text>()
    for (minutes, mode) in wishes {
      team.want("Rockall", "every={minutes} mode={mode}")
      team.want("Faroe", "every=9{numbers.size}")
      tab.visit(team.address("Rockall"))
      tab.click("Contact list")
      numbers.push(print(tab))
    }

    // A tick is for its own list's value, so it mustn't follow the operator to another.
    type_number(tab, numbers[from])
    tab.click("Select Mode")
    type_number(tab, " {numbers[to]} ")
    expect tab.is_checked("Select Mode") == (from == to) and print(tab) == numbers[to]
    expect column(tab, 4) == ["{wishes[to].0} min", wishes[to].1]

    tab.click("Select Interval")
    if from != to { tab.click("Select Mode") }
    tab.click("Record 2 as sent")
    sent = team.standings("Rockall").filter_map(it => it.sent?.value)
    expect sent == [wishes[to].0, wishes[to].1] and team.statuses("Faroe")[0] is :never_reported
  })
}

test "anyone can open a list by its number, even from one that's empty" with test_tabs {
  play(() => {
    team = Team()
    team.want("Rockall", "every=10")
    team.report("Rockall", "every=10")
    tab = invited("vic").0.open_tab("{team.address("Rockall")}/list/2")
    type_number(tab, "1")
    expect column(tab, 3) == ["10 min"] and tab.address() == "{team.address("Rockall")}/list/1"
  })
}

test "an address whose number hasn't been reached has no list until it is" with test_tabs {
  play(() => {
    team = Team()
    tab = team.omar.open_tab("{team.address("Rockall")}/list/1")
    expect tab.texts(css("h1")) == ["There's no such list."]
    team.want("Rockall", "every=10")
    wait(5s)
    expect column(tab, 4) == ["10 min"] and not tab.is_visible("This list is gone.")
  })
}

test "the field for a list's number is below the list, in a section of its own" with test_tabs {
  play(() => {
    team = Team()
    team.want("Rockall", "every=10")
    tab = team.open_list("Rockall")
    expect tab.texts(css("td .value, .open-list button")) == ["10 min", "Open"]
    expect tab.texts(css("section:has(.open-list) h2")) == ["Another list"]
  })
}

test "on a phone, the values line up from line to line, and so do the statuses" with test_tabs {
  play(() => {
    team = Team()
    team.want("Rockall", "every=10 mode=burst relay={"north".repeat(40)}")
    team.report("Rockall", "every=30")
    team.restart("Rockall")
    wait(1m)
    team.send("Rockall", "mode=burst")
    tab = team.open_list("Rockall")
    expect column(tab, 5) == ["Unknown since restart", "Never reported", "Sent, not confirmed"]
    for width in [320, 390, 600] {
      tab.resize(width, 800)
      for cells in [css("td .value"), css("td .badge")] {
        lefts = tab.bounding_boxes(cells).map(box => box.x)
        expect lefts == List.filled(3, lefts[0])
      }

      expect not tab.overflows_horizontally(css("main"))
    }
  })
}

test "a list is dated by when its buoy's last entry was recorded, on paper too" with test_tabs {
  play(() => {
    team = Team()
    team.want("Faroe", "every=10")
    wait(1h)
    team.want("Rockall", "mode=burst")
    wait(1h)
    team.report("Rockall", "every=10", on_march(1, "07:00"))
    wait(1h)
    team.restart("Faroe")
    wait(1h)
    team.restart("Rockall", on_march(1, "06:00"))
    tab = team.omar.open_tab("/")
    tab.set_printing(each(false, true))
    for number, hour in ["", "", "10", "11", "11", "13"] {
      tab.visit("{team.address("Rockall")}/list/{number}")
      if hour.is_empty() {
        expect not tab.screen().contains("As of")
      } else {
        expect tab.is_visible("As of 1 Mar 2027, {hour}:00 UTC.")
      }
    }
  })
}

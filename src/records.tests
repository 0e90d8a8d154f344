import calls { Seen }
import test_tabs { BrowserTab, css, open_blank_tab }
import server/scenarios { kill, start, wait }
import ./account { sign_in_by_form }
import ./catalog { SettingDetails }
import ./main { play }
import ./people { invited }
import ./screens { column, type_time }
import ./team { Team, on_march }

with scenarios

test "an operator records a send, and the report that confirms it" with test_tabs {
  play(() => {
    team = Team()
    team.want("Rockall", "every=10 mode=burst")
    tab = team.open("Rockall")
    tab.click("Record a send")
    tab.type("Interval", "10")
    tab.type("Mode", "steady")
    tab.click("Record")
    expect column(tab, 3) == ["10 min", "steady", "—"]
    expect column(tab, 5) == ["Sent, not confirmed", "Other value sent", "Nothing wanted"]
    expect tab.is_visible("steady was sent, with no report since.")

    wait(5m)
    tab.click("Record a report")
    expect tab.value("Interval") == ""
    tab.type("Interval", "10.0")
    tab.type("Mode", "SAFE")
    tab.type("Relay", "north")
    tab.click("Record")
    expect column(tab, 4) == ["10 min", "SAFE", "north"]
    expect column(tab, 5) == ["Confirmed", "Differs", "Nothing wanted"]
    expect tab.texts(css(".unwanted")) == ["steady", "SAFE"]
  })
}

test "an operator's mistakes are explained, and times are in UTC" with test_tabs {
  play(() => {
    team = Team()
    tab = open_blank_tab()
    tab.set_time_zone("Pacific/Auckland")
    tab.visit(team.address("Rockall"))
    sign_in_by_form(tab, "omar", "a-password")
    tab.click("Record a report")
    tab.click("Record")
    expect tab.is_visible("Enter at least one value.")
    tab.type("Interval", "10 min")
    tab.click("Record")
    expect tab.texts(css(".value-fields .field-error"))
      == ["Enter a plain number, such as 10 or 2.5, with no unit."]
    tab.type("Interval", "10")
    type_time(tab, "2027-03-01", "22:00")
    tab.click("Record")
    expect tab.has_text(css("dialog"), "That time is in the future.")
    tab.type("Date in UTC", "2027-02-28")
    tab.click("Record")
    expect tab.is_visible("28 Feb 2027, 22:00 UTC")
  })
}

test "an operator pastes a report, and is told what was left out" with test_tabs {
  play(() => {
    team = Team()
    tab = team.open("Rockall")
    tab.click("Record a report")
    tab.click("Paste the message instead")
    tab.type("Message", "MODE=Burst\ndepth=4\nevery: 010")
    expect tab.is_visible("Left out: depth=4")
    tab.click("Record")
    expect column(tab, 4) == ["10 min", "burst", "—"]
  })
}

fn open_paste_box(team: Team) -> BrowserTab {
  tab = team.open("Rockall")
  tab.click("Record a report")
  tab.click("Paste the message instead")
  tab
}

test "a pasted message with commas loses no value" with test_tabs {
  play(() => {
    team = Team()
    team.want("Rockall", "every=10 mode=burst")
    team.report("Rockall", "every=10 mode=burst")
    tab = open_paste_box(team)
    tab.type("Message", "relay=north every=30")
    expect tab.is_visible("Left out: relay=north every=30") and tab.value("Relay") == ""
    tab.type("Message", "every=1,5")
    tab.click("Record")
    expect tab.is_visible("Enter a plain number, such as 10 or 2.5, with no unit.")
    tab.type("Message", "mode=burst, every=30")
    expect not tab.screen().contains("Left out")
    tab.click("Record")
    expect column(tab, 4) == ["30 min", "burst", "—"] and column(tab, 5)[0] == "Differs"
  })
}

test "a pasted message is recorded along with what's typed by hand" with test_tabs {
  play(() => {
    team = Team()
    team.want("Rockall", "mode=burst")
    team.report("Rockall", "mode=burst")
    tab = open_paste_box(team)
    tab.type("Message", "mode=steady")
    tab.type("Interval", "10")
    tab.click("Record")
    expect column(tab, 4) == ["10 min", "steady", "—"] and column(tab, 5)[1] == "Differs"
  })
}

test "nothing is left of a message that's been replaced" with test_tabs {
  play(() => {
    team = Team()
    team.want("Rockall", "every=10")
    tab = open_paste_box(team)
    for message in [
      "every=10; mode=burst",
      each("mode=steady", "every=20; every=30; mode=steady"),
    ] {
      tab.type("Message", message)
    }

    tab.click("Record")
    expect column(tab, 4) == ["—", "steady", "—"] and column(tab, 5)[0] == "Never reported"
  })
}

test "a value that's been corrected by hand stays as more of the message is pasted" with test_tabs {
  play(() => {
    tab = open_paste_box(Team())
    tab.type("Message", "every=1O")
    tab.type("Interval", "10")
    tab.paste("Message", "\nmode=burst")
    tab.click("Record")
    expect column(tab, 4) == ["10 min", "burst", "—"]
  })
}

// What's done about the interval. Every message has the mode.
type FormStep = paste_with_it | paste_without_it | type_by_hand

test "a report has what was last entered for each setting, and nothing of an earlier message"
    with test_tabs {
  set_time_limit(3m)
  steps = [each(0..3), each(0..3), each(0..3)].map(it => FormStep.all[it])
  play(() => {
    team = Team()
    tab = open_paste_box(team)
    var by_hand: Text? = none, in_message: Text? = none, mode: Text? = none
    for number, step in steps {
      if step is :type_by_hand {
        by_hand = "2{number}"
        tab.type("Interval", "2{number}")
        continue
      }

      mode = "m{number}"
      if step is :paste_with_it {
        (by_hand, in_message) = (none, "1{number}")
        tab.type("Message", "every=1{number}; mode=m{number}")
      } else {
        in_message = none
        tab.type("Message", "mode=m{number}")
      }
    }

    tab.click("Record")
    shown = team.standings("Rockall")
    expect shown[0].reported?.value == if by_hand is none { in_message } else { by_hand }
    expect shown[1].reported?.value == mode and shown[2].reported is none
  })
}

fn add_depth(team: Team) {
  _ = team.erin.send(Server.catalog.add(SettingDetails { name: "Depth", code: "depth" }))
  wait(5s)
}

test "a pasted value isn't lost if its setting was added while the form was open" with test_tabs {
  play(() => {
    team = Team()
    tab = open_paste_box(team)
    tab.type("Interval", "10")
    add_depth(team)
    tab.type("Message", "depth=4")
    tab.click("Record")
    expect column(tab, 4) == ["10 min", "—", "—", "4"]
  })
}

test "a report can be recorded though one of its settings has just been deleted" with test_tabs {
  play(() => {
    team = Team()
    tab = open_paste_box(team)
    tab.type("Interval", "10")
    tab.type("Relay", "north")
    team.delete("relay")
    tab.click("Record")
    expect column(tab, 4) == ["10 min", "—"]
  })
}

type Meanwhile = paste | type_by_hand | add | delete

test "a form records the settings that there are by then, whatever order things came in"
    with test_tabs {
  set_time_limit(3m)
  var left: List<Meanwhile> = [:paste, :type_by_hand, :add, :delete]
  steps = [each(0..4), each(0..3), each(0..2), 0].map(it => left.remove(it))
  play(() => {
    team = Team()
    tab = open_paste_box(team)
    for step in steps {
      match step {
        :paste => tab.type("Message", "depth=4; relay=north; mode=burst")
        :type_by_hand => tab.type("Interval", "10")
        :add => add_depth(team)
        :delete => team.delete("relay")
      }
    }

    expect tab.texts(css("dialog .warning")) == ["Left out: relay=north"]
    tab.click("Record")
    expect column(tab, 4) == ["10 min", "burst", "4"]
  })
}

test "a report that's recorded late doesn't hide what was sent after it" {
  play(() => {
    team = Team()
    team.want("Rockall", "every=10")
    team.send("Rockall", "every=20", on_march(1, "08:30"))
    team.report("Rockall", "every=10", on_march(1, each("08:00", "08:30")))
    expect team.statuses("Rockall")[0] is :other_sent
    team.report("Rockall", "every=10", on_march(1, "08:31"))
    expect team.statuses("Rockall")[0] is :confirmed
  })
}

test "a send that's only known to the minute counts as after any report in that minute" {
  play(() => {
    team = Team()
    team.want("Rockall", "every=10")
    team.report("Rockall", "every=10")
    wait(each(1s, 1h))
    team.send("Rockall", "every=20", on_march(1, "09:00"))
    expect team.statuses("Rockall")[0] is :other_sent
  })
}

test "of two reports for one minute the last recorded counts, even if only its time was typed" {
  play(() => {
    team = Team()
    team.want("Rockall", "every=10")
    team.report("Rockall", "every=10")
    wait(each(1s, 1h))
    team.report("Rockall", "every=30", on_march(1, "09:00"))
    expect team.statuses("Rockall")[0] is :differs
    expect team.events("Rockall")
        .filter(it => it.kind is :report)
        .map(it => it.items[0].value else "")
      == ["30", "10"]
  })
}

test "a report says nothing of other settings, or of another buoy" {
  play(() => {
    team = Team()
    for buoy in ["Rockall", "Faroe"] { team.want(buoy, "every=10 mode=burst") }
    team.report("Rockall", "every=10")
    expect team.statuses("Rockall") == [:confirmed, :never_reported, :nothing_wanted]
    expect team.statuses("Faroe") == [:never_reported, :never_reported, :nothing_wanted]
  })
}

test "only an operator records, and only what could have happened" with test_tabs {
  play(() => {
    team = Team()
    (rockall, recording) = (team.id("Rockall"), team.recording("every=10"))
    for person in [copy team.erin, invited("vic").0] {
      expect not team.open("Rockall", person: person).is_visible("Record a report")
      for call in [
        Server.records.report(rockall, team.meanings(), recording),
        Server.records.send(rockall, team.meanings(), recording),
      ] {
        expect person.send(call) fails e and e.message.starts_with("Only an operator")
      }
    }

    twice = Recording { rows: recording.rows + recording.rows }
    expect team.omar.send(Server.records.report(rockall, team.meanings(), twice)) fails e
      and e.message == "Interval is there twice."
    expect team.omar.send(Server.records.send("nowhere", team.meanings(), recording)) fails e
      and e.kind is :not_found
    expect team.send("Rockall", "every=10", on_march(2, "00:00")) fails e
      and e.message.contains("future")
  })
}

test "what's recorded is still there once the server has been restarted" {
  play(() => {
    team = Team()
    team.want("Rockall", "every=10 mode=burst")
    team.report("Rockall", "every=10")
    kill()
    start([])
    team.send("Rockall", "mode=burst")
    expect team.statuses("Rockall") == [:confirmed, :awaiting_report, :nothing_wanted]
  })
}

test "a report is logged whole and once, even if the server crashes or its disk fails" {
  set_time_limit(3m)
  play(() => {
    team = Team()
    team.want("Rockall", "every=10 mode=burst")
    same_call = team.omar.with_header("idempotency-key", "first-report")
    reporting = Server.records.report(
      team.id("Rockall"),
      team.meanings(),
      team.recording("every=10 mode=burst"),
    )
    _ = simulate(() => same_call.post_call(reporting))
    same_call.send(reporting)
    expect team.events("Rockall").map(it => (it.kind, it.items.size)) == [(:report, 2), (:want, 2)]
  })
}

test "the forms show each setting's name, and what the buoy calls it" with test_tabs {
  play(() => {
    team = Team()
    tab = team.open("Rockall")
    tab.click(each("Record a report", "Record a send"))
    expect tab.texts(css(".value-fields label > :first-child"))
      == ["Interval every", "Mode mode", "Relay relay"]
  })
}

test "only an operator records a restart or strikes it out, and it's struck out only once" {
  play(() => {
    team = Team()
    rockall = team.id("Rockall")
    team.restart("Rockall")
    strike = team.striking_restart("Rockall", 1)
    for other in [copy team.erin, invited("vic").0] {
      expect other.send(Server.records.restart(rockall, :now, "")) fails e and e.kind is :forbidden
      expect other.send(strike) fails e and e.kind is :forbidden
    }

    team.omar.send(strike)
    expect team.omar.send(strike) fails e and e.message == "That has already been struck out."
  })
}

test "a restart needs a buoy, and nothing but that buoy's restart is struck out as one" {
  play(() => {
    team = Team()
    expect team.omar.send(Server.records.restart("nowhere", :now, "")) fails e
      and e.kind is :not_found
    team.restart("Rockall")
    team.strike_restart("Rockall", 1)
    team.report("Rockall", "every=10")
    team.restart("Faroe")
    for number in 2..=5 {
      expect team.strike_restart("Rockall", number) fails e and e.kind is :not_found
    }
  })
}

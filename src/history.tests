import test_tabs { BrowserTab, css }
import server/scenarios { wait }
import ./main { play }
import ./screens { column }
import ./team { Team, after_a_return, on_march }

with scenarios

fn items(tab: BrowserTab) -> List<Text> { tab.texts(css(".items li")) }

test "the log is in the order that things happened, and says who recorded them" with test_tabs {
  play(() => {
    team = Team()
    team.want("Faroe", "every=99")
    team.want("Rockall", "every=10 mode=burst", "Storm season")
    wait(1h)
    team.send("Rockall", "every=20")
    team.want("Rockall", "mode=")
    team.report("Rockall", "every=30", on_march(1, "09:30"))
    tab = team.open("Rockall")
    expect tab.texts(css(".headline")) == [
      "Wanted 1 Mar 2027, 10:00 UTC · erin",
      "Sent 1 Mar 2027, 10:00 UTC · omar",
      "Reported 1 Mar 2027, 09:30 UTC · recorded by omar on 1 Mar 2027, 10:00 UTC",
      "Wanted 1 Mar 2027, 09:00 UTC · erin",
    ]
    expect items(tab) == [
      "Mode any value",
      "Interval 20 min not the wanted value",
      "Interval 30 min",
      "Interval 10 min",
      "Mode burst",
    ]
    expect tab.texts(css(".note")) == ["Storm season"]

    tab.type("Show the log of", team.id("mode"))
    expect items(tab) == ["Mode any value", "Mode burst"]
  })
}

test "the log still shows a return to an older value once it's been put right" with test_tabs {
  play(() => {
    team = after_a_return()
    team.report("Rockall", "every=30")
    team.send("Rockall", "every=10")
    team.report("Rockall", "every=10")
    tab = team.open("Rockall")
    expect tab.texts(css(".remark-gone_back")) == ["Interval 30 min gone back"]
    expect tab.count(css(".gone-back")) == 1
  })
}

test "a send is judged by what was wanted when it was made" {
  play(() => {
    team = Team()
    team.want("Rockall", "every=10")
    team.send("Rockall", "every=10")
    team.want("Rockall", "every=60")
    team.send("Rockall", "every=10")
    expect team.events("Rockall").map(it => it.items[0].remark)
      == [some(:not_wanted), none, none, none]
  })
}

test "a long log is shown a part at a time" with test_tabs {
  play(() => {
    team = Team()
    for number in 1..=21 { team.report("Rockall", "every={number}") }
    tab = team.open("Rockall")
    expect items(tab).size == 20 and items(tab)[19] == "Interval 2 min"
    tab.click("Show older entries")
    expect items(tab).size == 21 and not tab.is_visible("Show older entries")
  })
}

test "an operator strikes out one value of a report, which stays in the log" with test_tabs {
  play(() => {
    team = Team()
    team.want("Rockall", "every=10 mode=burst")
    team.report("Rockall", "every=10 mode=burst")
    tab = team.open("Rockall")
    expect not tab.is_visible("Strike out entry 1")
    tab.click("Strike out entry 2")
    tab.type("What was wrong?", "That was Faroe's")
    tab.click(css("dialog .primary"))
    expect tab.is_visible("Tick the values that were recorded wrongly.")
    tab.click("Interval: 10 min")
    tab.click(css("dialog .primary"))
    expect column(tab, 5) == ["Never reported", "Confirmed", "Nothing wanted"]
    expect items(tab)[..3] == ["Interval 10 min", "Interval 10 min struck out", "Mode burst"]
    expect not team.erin.open_tab(tab.address(), browser: "erin").is_visible("Strike out entry 2")
  })
}

test "only an operator strikes out, only once, and never what is wanted" {
  play(() => {
    team = Team()
    team.want("Rockall", "every=10")
    team.report("Rockall", "every=30")
    expect team.strike("Rockall", 1, "every") fails e
      and e.message == "Only a send or a report can be struck out."

    strike = team.striking("Rockall", 2, "every")
    expect team.erin.send(strike) fails e and e.kind is :forbidden
    team.omar.send(strike)
    expect team.omar.send(strike) fails e and e.message == "That has already been struck out."
    expect team.wanted("Rockall")[0] == "10"
  })
}

test "several values are struck out together, or none is" {
  play(() => {
    team = Team()
    team.want("Rockall", "every=10 mode=burst")
    team.report("Rockall", "every=10 mode=burst")
    expect team.strike("Rockall", 2, "every mode relay") fails e and e.kind is :not_found
    expect team.statuses("Rockall")[..2] == [:confirmed, :confirmed]
    team.strike("Rockall", 2, "every mode")
    expect team.statuses("Rockall")[..2] == [:never_reported, :never_reported]
  })
}

test "a restart is recorded from either screen, and shown once whichever setting is chosen"
    with test_tabs {
  play(() => {
    team = Team()
    team.want("Rockall", "every=10 mode=burst")
    team.restart("Faroe")
    address = team.address("Rockall")
    tab = team.omar.open_tab(each(copy address, "{address}/list/1"))
    expect not team.erin.open_tab(tab.address(), browser: "erin").is_visible("Record a restart")
    tab.click("Record a restart")
    tab.type("Note", "New board")
    tab.click("Record")
    for only in ["", "?only={team.id("mode")}", "?only={team.id("relay")}"] {
      tab.visit("{address}{only}")
      expect tab.texts(css(".event-restart .headline"))
        == ["Restarted 1 Mar 2027, 09:00 UTC · omar"]
      expect tab.texts(css(".note")) == ["New board"]
    }
  })
}

test "an operator strikes out a restart, which stays in the log" with test_tabs {
  play(() => {
    team = Team()
    for clock in ["07:00", "08:00"] { team.restart("Rockall", on_march(1, clock)) }
    tab = team.omar.open_tab("{team.address("Rockall")}?only={team.id("mode")}")
    expect not team.erin.open_tab(tab.address(), browser: "erin").is_visible("Strike out entry 1")
    tab.click("Strike out entry 1")
    tab.type("What was wrong?", "That was Faroe")
    tab.click(css("dialog .primary"))
    expect items(tab) == [
      "Restart of 1 Mar 2027, 07:00 UTC",
      "Covers every setting",
      "Covers every setting struck out",
    ]
    expect tab.texts(css(".note")) == ["That was Faroe"]
    expect tab.count(css(".history button")) == 1 and tab.is_visible("Strike out entry 2")
  })
}

test "a restart that's typed in is shown as the newest of its minute" {
  play(() => {
    team = Team()
    team.restart("Rockall", on_march(1, "08:00"))
    team.send("Rockall", "every=10", on_march(1, "08:00"))
    team.report("Rockall", "every=10", on_march(1, "08:00"))
    expect team.events("Rockall").map(it => it.kind) == [:restart, :send, :report]
  })
}

test "a typed send only goes above its minute's later entries if it was recorded afterwards" {
  play(() => {
    team = Team()
    team.send("Rockall", "every=10", on_march(1, "09:00"))
    team.report("Rockall", "every=10")
    expect team.logged("Rockall") == ["report 10 min", "send 10 min"]
    wait(1h)
    team.send("Rockall", "every=20", on_march(1, "09:00"))
    team.report("Rockall", "every=20", on_march(1, "09:00"))
    expect team.logged("Rockall")
      == ["send 20 min", "report 20 min", "report 10 min", "send 10 min"]
  })
}

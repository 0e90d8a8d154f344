import tasks
import server/scenarios
import ./catalog { SettingDetails }
import ./main { play }
import ./people { invited }
import ./team { Team }

with scenarios

fn first_set_to(before: Plan, value: Str) -> Edit<Plan> {
  var after = copy before
  after.rows[0].value = value
  Edit.of(before, after)
}

test "an engineer says what is wanted, one buoy at a time, and can take it back" {
  play(() => {
    team = Team()
    team.want("Rockall", "every=010 mode=BURST")
    expect team.wanted("Rockall") == ["10", "burst", ""] and team.wanted("Faroe") == ["", "", ""]
    team.want("Rockall", "every= relay=north")
    expect team.wanted("Rockall") == ["", "burst", "north"]
  })
}

test "if one value isn't allowed, none is saved" {
  play(() => {
    team = Team()
    expect team.want("Rockall", "every=10 mode=safe") fails e
      and e.message == "Enter one of burst, steady."
    expect team.wanted("Rockall") == ["", "", ""]
  })
}

test "neither an operator nor a viewer can change what is wanted" {
  play(() => {
    team = Team()
    team.want("Rockall", "every=10")
    for person in [copy team.omar, invited("vic").0] {
      edited = first_set_to(person.send(Server.wanted.plan(team.id("Rockall"))), "20")
      expect person.send(
        Server.wanted.change(team.id("Rockall"), team.meanings(), edited, "")
      ) fails e and e.message.starts_with("Only an engineer")
    }

    expect team.wanted("Rockall")[0] == "10"
  })
}

test "of three engineers who change a value at once, one succeeds and the others are told" {
  play(() => {
    team = Team()
    engineers = [copy team.erin, invited("eli", :engineer).0, invited("eva", :engineer).0]
    before = team.erin.send(Server.wanted.plan(team.id("Rockall")))
    typed_for = team.meanings()
    simulate(only: [], () => {
      replies = tasks.map_index(3, i => {
        edited = first_set_to(before, "{10 + i}")
        engineers[i].post_call(Server.wanted.change(team.id("Rockall"), typed_for, edited, ""))
      })

      expect replies.count(reply => reply.contains("changed_elsewhere")) == 2
      winner = replies.find_where(reply => reply.status() == 200) else panic("one was saved")
      expect team.wanted("Rockall")[0] == "{10 + winner}"
    })
  })
}

test "a setting that's in a log can be renamed, but keeps its meaning" {
  play(() => {
    team = Team()
    team.want("Rockall", "every=10")
    (id, was) = (team.id("every"), copy team.erin.send(Server.catalog.list())[0].details)
    for (now, reason) in [
      (SettingDetails { ..was, unit: "s" }, "its kind and its unit can't change"),
      (SettingDetails { ..was, kind: :text }, "its kind and its unit can't change"),
      (SettingDetails { ..was, lowest: "15" }, "10 is wanted on Rockall"),
    ] {
      expect team.erin.send(Server.catalog.change(id, Edit.of(was, now))) fails e
        and e.message.contains(reason)
    }

    expect team.erin.send(Server.catalog.remove(id, calls.Seen.of(was))) fails e
      and e.message.contains("can't be deleted")
    renamed = SettingDetails { ..was, name: "Period", lowest: "10" }
    expect team.erin.send(Server.catalog.change(id, Edit.of(was, renamed))) == renamed
  })
}

test "a report confirms a choice that's added or respelled later, whatever its case" {
  play(() => {
    team = Team()
    team.report("Rockall", "mode={each("SAFE", "burst")}")
    reported = team.standings("Rockall")[1].reported?.value
    was = copy team.erin.send(Server.catalog.list())[1].details
    now = SettingDetails { ..was, choices: "Burst, Steady, Safe" }
    _ = team.erin.send(Server.catalog.change(team.id("mode"), Edit.of(was, now)))
    team.want("Rockall", "mode={reported else ""}")
    expect team.statuses("Rockall")[1] is :confirmed
  })
}

test "a value that's wanted on a retired buoy has to stay allowed too" {
  play(() => {
    team = Team()
    team.want("Rockall", "every=10")
    team.set_retired("Rockall", true)
    was = team.details("every")
    narrowing = Edit.of(was, SettingDetails { ..was, lowest: "15" })
    expect team.erin.send(Server.catalog.change(team.id("every"), narrowing)) fails e
      and e.message.starts_with("10 is wanted on Rockall")
  })
}

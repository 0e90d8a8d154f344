// Plays generated stories on the real server, and compares what it says with a plain model that
// keeps no log. In these stories everything is recorded as it happens.
import server/scenarios { wait }
import ./contact { Tick }
import ./main { play }
import ./status { Status }
import ./team { Team }

with scenarios

type Minutes = Int where 5 <= it <= 7

type Move =
  | want(Minutes)
  | want_nothing
  | send(Minutes)
  | report(Minutes)
  | open_list
  | tick_open_list

data Model {
  wanted: Int? = none,
  reported: Int? = none,
  sent_since: List<Int> = [],
  on_open_list: Int? = none,
  list_number: Int = 0,
}

fn Model.status(self) -> Status {
  wanted = @wanted else return :nothing_wanted
  if @reported == wanted and @sent_since.count(it => it != wanted) == 0 { return :confirmed }
  if @sent_since.last() == wanted { return :awaiting_report }
  if not @sent_since.is_empty() { return :other_sent }
  if @reported is none { :never_reported } else { :differs }
}

fn make(move: Move, team: Team, edit model: Model) {
  match move {
    :want(minutes) => {
      team.want("Rockall", "every={minutes}")
      model.wanted = minutes
    }
    :want_nothing => {
      team.want("Rockall", "every=")
      model.wanted = none
    }
    :send(minutes) => {
      team.send("Rockall", "every={minutes}")
      model.sent_since.push(minutes)
    }
    :report(minutes) => {
      team.report("Rockall", "every={minutes}")
      model.reported = minutes
      model.sent_since.clear()
    }
    :open_list => {
      model.list_number = team.list_number("Rockall")
      model.on_open_list = if model.status() is :confirmed { none } else { model.wanted }
    }
    :tick_open_list => tick_list(team, edit model)
  }
}

fn tick_list(team: Team, edit model: Model) {
  lines = team.omar.send(Server.contact.list(team.id("Rockall"), model.list_number)).lines
  expect lines.size == if model.on_open_list is none { 0 } else { 1 }
  wish = lines.first()?.listed.wanted else return
  minutes = model.on_open_list else return
  expect wish.value == "{minutes}"

  ticks = [Tick { setting_id: team.id("every"), value: wish.value, unit: "min" }]
  team.omar.send(Server.contact.record_sent(team.id("Rockall"), model.list_number, ticks, :now, ""))
  model.sent_since.push(minutes)
}

test "the server agrees with the model after every move" (moves: [Move; 24]) {
  set_time_limit(3m)
  play(() => {
    team = Team()
    var model = Model {}
    for move in moves {
      make(move, team, edit model)
      expect team.statuses("Rockall")[0] == model.status()
      wait(1s)
    }
  })
}

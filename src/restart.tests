// Times are in seconds.
fn report(number: Int, second: Int, is_time_typed: Bool = false) -> Fact {
  at = Moment.from_seconds(second)
  Fact { number, at, place: at.round_down(1m), value: "10", is_time_typed }
}

fn restart(number: Int, second: Int, is_time_typed: Bool = false) -> Entry {
  at = Moment.from_seconds(second)
  Entry { number, act: :restart, happened_at: at, recorded_at: at, author_id: "ann", is_time_typed }
}

// The setting went back between the reports of these two minutes, which are also their numbers.
fn went_back(setting_id: Str, from: Int, to: Int) -> SettingReturn {
  SettingReturn { setting_id, previous: report(from, from * 60), report: report(to, to * 60) }
}

fn suspects(restart_trail: [Entry], returns: [SettingReturn]) -> List<Text> {
  expect Restarts.of(restart_trail, returns) == Restarts.of(restart_trail, returns.reversed())
  Restarts.of(restart_trail, returns).suspected.map(it => it.setting_id)
}

test "within a restart's minute, only an exact time that's later than an exact one is since it" {
  (second, is_fact_typed, is_restart_typed) =
    (each(59, 69, 70, 71, 119, 120), each(false, true), each(false, true))
  restarts = Restarts.of([restart(1, 70, is_time_typed: is_restart_typed)], [])
  expected = second >= if is_fact_typed or is_restart_typed { 120 } else { 71 }
  fact = report(2, second, is_time_typed: is_fact_typed)
  expect restarts.are_before_report(fact) == expected and restarts.are_before_send(fact) == expected
}

test "a struck-out restart counts for nothing" {
  struck = [restart(1, 180), Entry { ..restart(2, 600), act: :strike(1) }]
  expect Restarts.of(struck, []) == Restarts {}
  expect suspects(struck, [went_back("a", 1, 5)]) == ["a"]
}

test "in a return's minute, reports go by their numbers and sends by their times" {
  restarts = Restarts.of(
    [],
    [SettingReturn { setting_id: "a", previous: report(1, 0), report: report(5, 90) }],
  )
  expect [report(4, 100), report(5, 90), report(6, 60)].map(it => restarts.are_before_report(it))
    == [false, true, true]
  expect [report(6, 89), report(4, 90)].map(it => restarts.are_before_send(it)) == [false, true]
}

test "a return adds no restart if one already lies between its reports" {
  expect suspects([], [went_back("a", 1, 3), went_back("b", 2, 5)]) == ["a"]
  expect suspects([], [went_back("a", 1, 3), went_back("b", 1, 3)]) == ["a"]
  expect suspects([], [went_back("a", 1, 3), went_back("b", 3, 5)]) == ["a", "b"]
  expect suspects([restart(9, 90)], [went_back("a", 1, 3), went_back("b", 2, 3)]) == ["b"]
}

test "a return that added no restart accounts for no other" {
  expect suspects([], [went_back("a", 1, 3), went_back("b", 2, 5), went_back("c", 4, 6)])
    == ["a", "c"]
}

test "a restart that's typed for the minute of either report comes after that report" {
  expect suspects(
    [restart(9, 60, is_time_typed: true)],
    [SettingReturn { ..went_back("a", 1, 3), previous: report(1, 119) }],
  ).is_empty()
  expect suspects([restart(9, 180, is_time_typed: true)], [went_back("a", 1, 3)]) == ["a"]
}

test "the newest restart is only suspected if its report is since every recorded one" {
  returns = [went_back("a", 2, 3), went_back("b", 4, 5)]
  expect Restarts {}.newest() is none
  expect Restarts.of([restart(9, 60)], returns).newest() == (Moment.from_seconds(300), some("b"))
  expect Restarts.of([restart(8, 300), restart(9, 60)], returns).newest()
    == (Moment.from_seconds(300), none)
}

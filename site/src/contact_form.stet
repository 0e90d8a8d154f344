// A contact list's lines, which an operator ticks off and records as sent.
import editing { Draft }
import extra/data_table
import widgets/toasts
import ../../src/contact { Line, Tick, Todo }
import ../../src/timing { When }
import ../../src/trail { EntryNumber }
import ./layout { Field }
import ./standing_cells { SettingName, StandingCell }
import ./when_fields { Doubt, WhenFields, doubt_in }
import ./words

pub view ContactForm(buoy_id: Text, number: EntryNumber, lines: List<Line>, may_record: Bool) {
  live columns = [
    data_table.column("listed.setting.name", "Setting", sortable: false),
    data_table.column("todo", "What to do", sortable: false, cell_class: "card-half"),
    data_table.column("value", "Value", sortable: false, cell_class: "card-half", has_data: false),
    data_table.column(
      "status",
      "Status now",
      sortable: false,
      cell_class: "card-whole",
      has_data: false,
    ),
  ]
  live table = data_table.table(
    lines,
    line => line.listed.setting.id,
    @columns,
    is_paged: false,
    selectable: may_record,
  )
  live ticks = @table.selected_rows().filter_map(tick_for)
  var when = Draft.of(When.now)
  var doubt: Doubt? = none

  <data_table.Table table={@table} label="Contact list">
    view cell(line, field) {
      match field {
        "listed.setting.name" => <SettingName setting={line.listed.setting}/>
        "todo" => <div class="two-lines">
          <span class="todo-{line.todo.name}">{todo_label(line.todo)}</span>
        </div>
        "value" => <ListedValue line={line}/>
        else => <StandingCell standing={line.current} field={field}/>
      }
    }
  </data_table.Table>
  if may_record {
    <form
      class="card action-bar screen-only"
      edits={edit @when}
      key={buoy_id}
      on.submit={
        await Server.contact.record_sent(buoy_id, number, @ticks, form) catch refusal {
          @doubt = doubt_in(refusal, @when)
          return
        }

        @doubt = none
        toasts.show("The send is in the log.", kind: :success)
        @table.clear_selection()
        form.reset()
      }
    >
      <WhenFields question="When was it sent?" when={edit @when} doubt={@doubt}/>
      <Field label="Note on the send" name="note" placeholder="Optional"/>
      <button class="primary">
        if @ticks.is_empty() { "Record as sent" } else { "Record {@ticks.size} as sent" }
      </button>
    </form>
  }
}

table todo_label(todo: Todo) -> Str {
  :send           => "Send"
  :ask_for_report => "Ask for a report"
  :done           => "Done"
  :out_of_date    => "Don't send"
}

pub fn tick_for(line: Line) -> Tick? {
  // It names the value that ListedValue draws, and not the one that's wanted by now.
  claim result?.value == line.listed.wanted?.value
  claim if result is some(tick) {
    (tick.setting_id, tick.unit) == (line.listed.setting.id, line.listed.setting.unit)
  }

  Tick {
    setting_id: line.listed.setting.id,
    value: try line.listed.wanted?.value,
    unit: line.listed.setting.unit,
  }
}

view ListedValue(line: Line) {
  wish = line.listed.wanted else return
  unit = line.listed.setting.unit

  <div class="two-lines">
    <span class="value large">{words.with_unit(wish.value, unit)}</span>
    match line.current.wanted {
      some(newer) if newer.value == wish.value => <small>{wish.reason}</small>
      some(newer) => <small class="changed">
        "{newer.author} now wants {words.with_unit(newer.value, unit)}."
      </small>
      none => <small class="changed">"This is no longer wanted."</small>
    }
  </div>
}

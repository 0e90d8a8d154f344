// The dialog in which an operator types in a report or a send.
import editing { Draft }
import widgets/dialog { Dialog }
import widgets/toasts
import ../../src/catalog { SettingInfo }
import ../../src/records { Recording, TypedValue }
import ./layout { DialogButtons, Field }
import ./meanings
import ./pasted
import ./when_fields { Doubt, WhenFields, doubt_in }

pub table Direction | title: Str    | hint: Str | question: Str {
  report            | "Report from" | "Enter what the buoy said. Leave out what it didn't mention." | "When did the buoy report?"
  send              | "Send to"     | "Enter exactly what was sent, even if it was a mistake." | "When was it sent?"
}

// The fields start blank, so that nobody confirms a value just by leaving it there.
pub view RecordDialog(
  direction: Direction,
  buoy_id: Text,
  name: Text,
  settings: List<SettingInfo>,
  on.close,
) {
  live blank_rows = settings.map(it => TypedValue { setting_id: it.id })
  var draft = Draft<Recording>.blank().preset((edit fresh) => fresh.rows.set(@blank_rows))
  var doubt: Doubt? = none
  var message = ""
  live found = pasted.read(@message, settings.map(it => it.code))
  var filled_in = Map<Text, Text>()  // what the message last said, by the settings' ids
  live typed = meanings.typed_for(
    settings,
    @draft.rows.map(row => (Text(row.setting_id.text()), Text(row.value.text()))),
  )

  // A preset is ignored once typing has begun, but a setting can still be added or deleted.
  fn follow_settings() {
    @draft.rows.retain(row => settings.any(it => it.id == row.setting_id.text()))
    for blank in @blank_rows {
      if not @draft.rows.any(row => row.setting_id.text() == blank.setting_id) {
        @draft.rows.push(Draft.of(blank))
      }
    }
  }

  // The fields follow the message as it changes, and keep whatever has been typed over it.
  task fill_in {
    restart on @found, @blank_rows

    follow_settings()
    for i in 0..@draft.rows.size {
      setting = settings.first_where(it => it.id == @draft.rows[i].setting_id.text()) else continue
      said = Text(@found.values.get(setting.code.lower_ascii()) else "")
      said_before = Text(@filled_in.get(setting.id) else "")
      is_typed_over = @draft.rows[i].value.text() != said_before
      if said == said_before { continue }
      if not (said.is_empty() and is_typed_over) { @draft.rows[i].value.set(said) }
      @filled_in[setting.id] = said
    }
  }

  <Dialog class="roomy" aria-label="{direction.title} {name}" on.close={on.close()}>
    <form
      edits={edit @draft}
      key={buoy_id}
      on.submit={
        {
          match direction {
            :report => await Server.records.report(buoy_id, @typed.meanings, form)
            :send => await Server.records.send(buoy_id, @typed.meanings, form)
          }
        } catch refusal {
          await @typed.tell_of_changes(refusal)
          @doubt = doubt_in(refusal, @draft.when)
          return
        }

        toasts.show("The {direction.name} is in the log.", kind: :success)
        await on.close()
      }
    >
      <hgroup><h2>"{direction.title} {name}"</h2><p>{direction.hint}</p></hgroup>
      <PasteBox
        message={edit @message}
        example_code={settings.first()?.code else "name"}
        left_out={@found.left_out}
      />
      <div class="value-fields">
        for i, row in @draft.rows {
          setting = settings.first_where(it => it.id == row.setting_id.text()) else continue
          <RecordedField setting={setting} value={edit @draft.rows[i].value}/>
        }
      </div>
      <WhenFields question={direction.question} when={edit @draft.when} doubt={@doubt}/>
      <Field label="Note" value={edit @draft.note} placeholder="Optional"/>
      <DialogButtons label="Record" on.cancel={on.close()}/>
    </form>
  </Dialog>
}

view PasteBox(edit message: Text, example_code: Str, left_out: List<Text>) {
  <details class="paste-box">
    <summary>"Paste the message instead"</summary>
    <div class="stack">
      <textarea
        class="code"
        aria-label="Message"
        placeholder="One to a line, as in {example_code}=10"
        value={edit @message}
      ></textarea>
      <span class="warning" role="status">
        if not left_out.is_empty() { "Left out: {left_out.join("; ")}" }
      </span>
    </div>
  </details>
}

// The choices are only suggested, since a buoy can report something else.
view RecordedField(setting: SettingInfo, edit value: Draft<Text>) {
  <div>
    <label>
      <span>
        "{setting.name} " <small class="code muted" id="code-{setting.id}">{setting.code}</small>
      </span>
      <span class="input">
        <input
          aria-label={setting.name}
          aria-describedby="code-{setting.id}"
          value={edit @value}
          list="choices-{setting.id}"
          autocomplete="off"
        />
        <span class="muted">{setting.unit}</span>
      </span>
    </label>
    <datalist id="choices-{setting.id}">
      for choice in setting.choices { <option value={choice}></option> }
    </datalist>
  </div>
}

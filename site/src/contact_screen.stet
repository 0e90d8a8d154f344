// The list for one contact with a buoy. Its values stay as they were when it was made.
import calls
import icons { Icon }
import router
import widgets/toasts
import ../../share/dates
import ../../src/account
import ../../src/buoys
import ../../src/catalog
import ../../src/contact { Line }
import ../../src/trail { EntryNumber }
import ./contact_form { ContactForm }
import ./layout { Field, Shell }
import ./opened_list
import ./opened_list { GoneNotice }
import ./record_forms { Direction, RecordDialog }
import ./restart_form { RestartDialog }

view ContactScreen(id: Text, number: EntryNumber) at "/buoys/{id}/list/{number}" in Shell {
  live me = await Server.account.me()
  live buoy = await Server.buoys.one(id)
  live list = await Server.contact.find(id, number)
  live latest = await Server.contact.latest(id)
  live settings = await Server.catalog.list()
  live may_record = @me.jobs.has(:record)
  live opened = opened_list.kept(@list)
  live commands = commands_for(@opened.lines)
  var recording: Direction? = none
  var is_recording_restart = false

  if not @opened.is_open {
    <h1>"There's no such list."</h1>
    <a href="/">"Go to the fleet"</a>
    return
  }

  <title>"Contact list for {@buoy.name}"</title>
  <header>
    <hgroup>
      <h1>"Contact list for " <a href="/buoys/{id}">{@buoy.name}</a></h1>
      <p>
        "List {number}. It has only the settings that differ or are uncertain, and its values never change."
      </p>
      if @list?.dated is some(at) { <p>"As of {dates.day_and_time(at)}."</p> }
    </hgroup>
    <div class="row screen-only">
      if not @commands.is_empty() {
        <button class="ghost" on.click={await copy_to_clipboard(@commands)}>
          <Icon name={icons.copy_icon}/>"Copy what to send"
        </button>
      }
      <button class="ghost" on.click={Window.print()}><Icon name={icons.printer}/>"Print"</button>
    </div>
  </header>
  if @opened.is_gone {
    <GoneNotice buoy_id={id}/>
  } else if @list?.is_outdated == true {
    <div class="alert warning" role="status">
      <Icon name={icons.history}/>
      <p>
        <strong>"There's a newer list. "</strong>
        "If you've already sent something from this one, record it here first, and it keeps the value that you saw."
      </p>
      <a class="button" href="/buoys/{id}/list/{@latest}">"Open the newer list"</a>
    </div>
  }
  if @opened.lines.is_empty() {
    <p class="empty">"This list has nothing to send or to ask about."</p>
  } else {
    <ContactForm buoy_id={id} number={number} lines={@opened.lines} may_record={@may_record}/>
  }
  if @may_record {
    <section class="screen-only">
      <header>
        <hgroup>
          <h2>"Heard back?"</h2><p>"Only a report from the buoy confirms a setting."</p>
        </hgroup>
        <div class="row">
          <button class="ghost" on.click={@is_recording_restart = true}>"Record a restart"</button>
          <button class="ghost" on.click={@recording = :send}>"I sent something else"</button>
          <button on.click={@recording = :report}>"Record a report"</button>
        </div>
      </header>
    </section>
  }
  <OpenByNumber buoy_id={id}/>
  if @recording is some(direction) {
    <RecordDialog
      direction={direction}
      buoy_id={id}
      name={@buoy.name}
      settings={@settings.map(it => it.info)}
      on.close={@recording = none}
    />
  }
  if @is_recording_restart {
    <RestartDialog buoy_id={id} name={@buoy.name} on.close={@is_recording_restart = false}/>
  }
}

// For an operator who has come back with a list on paper.
view OpenByNumber(buoy_id: Text) {
  // The server is asked first, since going to an address that has no list would leave this one.
  fn open(typed: Text) {
    no_list = calls.invalid("There's no such list.", field: "typed")
    number = typed.trim().parse_digits(10) else fail no_list
    _ = await Server.contact.list(buoy_id, number) catch refusal {
      fail if refusal.kind is :not_found { no_list } else { refusal }
    }

    router.push("/buoys/{buoy_id}/list/{number}")
  }

  <section class="screen-only">
    <h2>"Another list"</h2>
    <form class="open-list" data-never-store="" on.submit={await open(form)}>
      <Field label="Open a list by its number" name="typed" inputmode="numeric" autocomplete="off"/>
      <button>"Open"</button>
    </form>
  </section>
}

// One line for each setting that's still to be sent, as in "read_every=10".
fn commands_for(lines: [Line]) -> Text {
  commands = lines.filter_map(line => {
    wish = try line.listed.wanted
    if line.todo is :send { "{line.listed.setting.code}={wish.value}" } else { none }
  })

  commands.join("\n")
}

fn copy_to_clipboard(text: Str) {
  if await Clipboard.write(text) {
    toasts.show("Copied.", kind: :success)
  } else {
    toasts.show("The browser didn't allow copying.", kind: :error)
  }
}

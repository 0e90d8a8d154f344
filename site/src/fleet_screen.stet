// The first screen, which shows what each buoy needs.
import icons { Icon }
import ../../src/account
import ../../src/fleet { BuoySummary }
import ./buoy_forms { NewBuoyDialog }
import ./fleet_table { FleetTable }
import ./gone_back { GoneBack }
import ./layout { Shell }

view FleetScreen() at "/" in Shell {
  live me = await Server.account.me()
  live fleet = await Server.fleet.overview()
  live may_plan = @me.jobs.has(:plan)
  var is_adding = false

  <title>"Fleet"</title>
  <header>
    <hgroup><h1>"Fleet"</h1><p>"What each buoy needs at its next contact."</p></hgroup>
    if @may_plan {
      <button class="primary" on.click={@is_adding = true}>
        <Icon name={icons.plus}/>"Add a buoy"
      </button>
    }
  </header>
  if @fleet.active.is_empty() or not @fleet.has_settings { <FirstSteps may_plan={@may_plan}/> }
  if not @fleet.active.is_empty() {
    <Totals buoys={@fleet.active}/>
    for buoy in @fleet.active if not buoy.warnings.is_empty() {
      <GoneBack
        buoy_id={buoy.id}
        name={buoy.name}
        warnings={buoy.warnings}
        may_mark={@me.jobs.has(:mark)}
      />
    }
    <FleetTable buoys={@fleet.active}/>
  }
  if not @fleet.retired.is_empty() {
    <p class="row retired">
      <span class="muted">"Retired:"</span>
      for buoy in @fleet.retired { <a href="/buoys/{buoy.id}">{buoy.name}</a> }
    </p>
  }
  if @is_adding { <NewBuoyDialog on.close={@is_adding = false}/> }
}

view Totals(buoys: List<BuoySummary>) {
  live gone_back = buoys.count(it => it.condition is :gone_back)

  <dl class="stats">
    <div>
      <dt>"Buoys fully confirmed"</dt>
      <dd>"{buoys.count(it => it.condition is :confirmed)} of {buoys.size}"</dd>
    </div>
    <div><dt>"Settings to send"</dt><dd>"{buoys.sum(it => it.to_send)}"</dd></div>
    <div><dt>"Sent, not confirmed"</dt><dd>"{buoys.sum(it => it.to_ask_about)}"</dd></div>
    <div><dt>"Buoys gone back"</dt><dd class.danger={@gone_back > 0}>"{@gone_back}"</dd></div>
  </dl>
}

view FirstSteps(may_plan: Bool) {
  if may_plan {
    <div class="card stack">
      <h2>"Start the log"</h2>
      <ol>
        <li>
          <a href="/settings">"Add the settings"</a>
          " that your buoys have, such as how often they take a reading."
        </li>
        <li>"Add each buoy, and enter the values that you want on it."</li>
        <li>
          "Operators then get a list for each contact, and record what was sent and what came back."
        </li>
      </ol>
    </div>
  } else {
    <p class="empty">"An engineer still has to add the buoys and their settings."</p>
  }
}

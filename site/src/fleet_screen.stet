// The first screen, which lists the buoys.
import ../../src/account
import ../../src/buoys
import ./buoy_forms { NewBuoyDialog }
import ./layout { Shell }

view FleetScreen() at "/" in Shell {
  live me = await Server.account.me()
  live fleet = await Server.buoys.list()
  var is_adding = false

  <title>"Fleet"</title>
  <header>
    <h1>"Fleet"</h1>
    if @me.jobs.has(:plan) { <button on.click={@is_adding = true}>"Add a buoy"</button> }
  </header>
  <ul class="list">
    for buoy in @fleet { <li><a href="/buoys/{buoy.id}">{buoy.name}</a></li> }
  </ul>
  if @is_adding { <NewBuoyDialog on.close={@is_adding = false}/> }
}

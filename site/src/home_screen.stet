// The first screen, where an owner has their boats.
import icons { Icon }
import ../../src/boats { ShownBoat }
import ./boat_forms { NewBoatDialog }
import ./boat_screens { describe }
import ./layout { Shell }

view HomeScreen() at "/" in Shell {
  live my_boats = await Server.boats.list()
  var is_adding = false

  <title>"My boats"</title>
  <header>
    <h1>"My boats"</h1>
    <button on.click={@is_adding = true}><Icon name={icons.plus}/>"Add a boat"</button>
  </header>
  if @my_boats.is_empty() {
    <div class="empty">
      <h2>"No boats yet"</h2>
      <p>"Add your boat, and your sailmaker can send you a list of what to measure."</p>
    </div>
  }
  <div class="cards">
    for boat in @my_boats { <BoatCard boat={boat}/> }
  </div>
  if @is_adding { <NewBoatDialog on.close={@is_adding = false}/> }
}

view BoatCard(boat: ShownBoat) {
  <article class="boat card stack">
    <hgroup>
      <h2><a href="/boats/{boat.id}">{boat.details.name}</a></h2><p>{describe(boat.details)}</p>
    </hgroup>
  </article>
}

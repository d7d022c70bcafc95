// The first screen, which has an owner's boats, or all of the loft's sails.
import icons { Icon }
import ../../src/account
import ../../src/boats { ShownBoat }
import ../../src/sails { ListedSail }
import ./boat_forms { NewBoatDialog }
import ./boat_screens { describe }
import ./layout { Shell }
import ./loft_board { LoftBoard }
import ./sail_parts { SailList }

view HomeScreen() at "/" in Shell {
  live is_sailmaker = await Server.account.is_sailmaker()
  live all_boats = await Server.boats.list()
  live all_sails = await Server.sails.list()

  if @is_sailmaker {
    <LoftBoard boats={@all_boats} sails={@all_sails}/>
  } else {
    <MyBoats boats={@all_boats} sails={@all_sails}/>
  }
}

view MyBoats(boats: List<ShownBoat>, sails: List<ListedSail>) {
  var is_adding = false

  <title>"My boats"</title>
  <header>
    <h1>"My boats"</h1>
    <button on.click={@is_adding = true}><Icon name={icons.plus}/>"Add a boat"</button>
  </header>
  if boats.is_empty() {
    <div class="empty">
      <h2>"No boats yet"</h2>
      <p>"Add your boat, and your sailmaker can send you a list of what to measure."</p>
    </div>
  }
  <div class="cards">
    for boat in boats {
      <BoatCard boat={boat} sails={sails.filter(it => it.boat_id == boat.id)}/>
    }
  </div>
  if @is_adding { <NewBoatDialog on.close={@is_adding = false}/> }
}

view BoatCard(boat: ShownBoat, sails: List<ListedSail>) {
  <article class="boat card stack">
    <hgroup>
      <h2><a href="/boats/{boat.id}">{boat.details.name}</a></h2><p>{describe(boat.details)}</p>
    </hgroup>
    <SailList sails={sails}/>
  </article>
}

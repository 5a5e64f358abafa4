// Where the desk sets the workshop up.
import icons { Icon }
import ../../src/looms { ListedLoom }
import ./layout { Shell }
import ./loom_forms { NewLoomDialog }

view WorkshopScreen() at "/workshop" in Shell {
  live all_looms = await Server.looms.list()
  var is_adding = false

  <title>"Workshop"</title>
  <header>
    <hgroup><h1>"Workshop"</h1><p>"What every estimate is worked out from."</p></hgroup>
    <button class="primary" on.click={@is_adding = true}>
      <Icon name={icons.plus}/>"Add a loom"
    </button>
  </header>
  <section>
    <h2>"Looms"</h2>
    if @all_looms.is_empty() {
      <p class="empty">"There are no looms yet. Add each one, with its width."</p>
    }
    <ul class="list looms">
      for loom in @all_looms { <LoomRow loom={loom}/> }
    </ul>
  </section>
  if @is_adding { <NewLoomDialog on.close={@is_adding = false}/> }
}

view LoomRow(loom: ListedLoom) {
  live details = loom.details

  <li>
    <div>
      <strong>{@details.name}</strong>
      <small>
        "{@details.width} cm wide · starts at {@details.starting_pace.with_commas()} knots a day"
      </small>
    </div>
  </li>
}

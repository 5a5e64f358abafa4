// Where the desk sets the workshop up.
import icons { Icon }
import locale
import ../../src/looms { ListedLoom }
import ../../src/working_days
import ./calendar_forms { Holidays, WeekForm }
import ./layout { Shell }
import ./loom_forms { EditLoomDialog, NewLoomDialog }
import ./words

view WorkshopScreen() at "/workshop" in Shell {
  live all_looms = await Server.looms.list()
  live days = await Server.working_days.get()
  var is_adding = false

  <title>"Workshop"</title>
  <header>
    <hgroup><h1>"Workshop"</h1><p>"What every estimate is worked out from."</p></hgroup>
    <button class="primary" on.click={@is_adding = true}>
      <Icon name={icons.plus}/>"Add a loom"
    </button>
  </header>
  <section>
    <h2>"Looms"</h2>
    if @all_looms.is_empty() {
      <p class="empty">"There are no looms yet. Add each one, with its width."</p>
    }
    <ul class="list looms">
      for loom in @all_looms { <LoomRow loom={loom}/> }
    </ul>
  </section>
  <div class="columns">
    <section><h2>"Working week"</h2><WeekForm week={@days.week}/></section>
    <section class="wide"><h2>"Holidays"</h2><Holidays holidays={@days.holidays}/></section>
  </div>
  if @is_adding { <NewLoomDialog on.close={@is_adding = false}/> }
}

view LoomRow(loom: ListedLoom) {
  live details = loom.details
  var is_editing = false

  <li>
    <div>
      <strong>{@details.name}</strong>
      <small>
        "{@details.width} cm wide · starts at {@details.starting_pace.with_commas()} knots a day"
        if @details.fixed_pace is some(fixed) { " · goes by {words.pace(fixed, true)}" }
      </small>
    </div>
    if not @details.takes_orders { <span class="badge">"Closed to orders"</span> }
    if loom.weavers.is_empty() {
      <a class="weavers" href="/people">"Give it a weaver"</a>
    } else {
      <span class="weavers muted">{locale.list(loom.weavers)}</span>
    }
    <a class="button" href="/looms/{loom.id}#time-off" aria-label="Time off for {@details.name}">
      "Time off"
    </a>
    <button aria-label="Edit {@details.name}" on.click={@is_editing = true}>"Edit"</button>
    if @is_editing {
      <EditLoomDialog loom={loom} on.close={@is_editing = false}/>
    }
  </li>
}

// The desk types a carpet's size, compares the looms, and places the order on one.
import calls
import editing { Draft }
import router
import time { Date }
import widgets/dialog
import widgets/toasts
import ../../share/measures { Carpet }
import ../../src/estimates { Offer }
import ../../src/looms
import ../../src/orders { Commission }
import ./layout { DialogButtons, Field, Shell }
import ./offers { OfferList }
import ./words

view NewOrderScreen() at "/new-order" in Shell {
  live all_looms = await Server.looms.list()
  var draft = Draft<Carpet>.blank()
  live carpet = @draft.value()

  <title>"New order"</title>
  <header>
    <hgroup>
      <h1>"New order"</h1>
      <p>"It joins the back of a queue, so it delays nothing that's been promised."</p>
    </hgroup>
  </header>
  <div class="aside-first">
    <form
      class="card"
      edits={edit @draft}
      key={1}
      data-validate-on-blur=""
      on.submit={check_measures(form)}
    >
      <h2>"The carpet"</h2>
      <Field label="Width in cm" inputmode="numeric" value={edit @draft.width} autofocus/>
      <Field label="Knots per row" inputmode="numeric" value={edit @draft.knots_per_row}/>
      <Field label="Number of rows" inputmode="numeric" value={edit @draft.rows}/>
      if @carpet is some(carpet) { <p class="figure">{words.knots(carpet.knots())}</p> }
      <button hidden>"Compare looms"</button>
    </form>
    <div>
      if @all_looms.is_empty() {
        <p class="empty">
          <span>"There are no looms yet. " <a href="/workshop">"Add one first."</a></span>
        </p>
      } else if @carpet is some(carpet) {
        <Comparison carpet={carpet} key={(carpet.width, carpet.knots_per_row, carpet.rows)}/>
      } else {
        <p class="empty">
          "Enter the carpet's three measures, to see which loom can finish it soonest."
        </p>
      }
    </div>
  </div>
}

// The estimates follow the typing. The form is only sent so that Enter says what's wrong or
// missing.
fn check_measures(_carpet: Carpet) {}

view Comparison(carpet: Carpet) {
  live choices = Server.estimates.for_carpet(carpet)

  if @choices is some(choices) {
    <OfferList choices={choices} empty="No loom can take this carpet.">
      view choose(offer, is_soonest) { <PlaceButton offer={offer} is_soonest={is_soonest}/> }
    </OfferList>
  }
}

// The decision begins when the estimate is first shown, and not when the dialog opens, since the
// desk may already have quoted it to the customer.
view PlaceButton(offer: Offer, is_soonest: Bool) {
  live decision = calls.deciding_on(offer.estimate)
  var is_open = false

  action place(commission: Commission, promised: Date) {
    skip if running

    number = await Server.orders.place(@decision.seen, commission, promised) catch refusal {
      fail words.about_queue(refusal, offer.loom_name)
    }

    toasts.show("Order {number} is in {offer.loom_name}'s queue.", kind: :success)
    router.push("/orders/{number}")
  }

  <button
    class.primary={is_soonest}
    aria-label="Choose {offer.loom_name}"
    on.click={@is_open = true}
  >
    "Choose"
  </button>
  if @is_open {
    <dialog.AlertDialog aria-label="Place the order" on.close={@is_open = false}>
      <h2>"Weave it on {offer.loom_name}"</h2>
      <p class="estimate">
        "Ready in {words.working_days(offer.working_days)}, on {words.full_day(offer.estimate.finish)}."
      </p>
      <form on.submit={place(form)}>
        <CommissionFields suggested_promise={offer.suggested_promise}/>
        <DialogButtons submit="Place order" on.cancel={@is_open = false}/>
      </form>
    </dialog.AlertDialog>
  }
}

view CommissionFields(suggested_promise: Date) {
  <Field label="Carpet" name="name" placeholder="Heriz medallion" required autofocus/>
  <div class="pair">
    <Field label="Customer" name="customer" required autocomplete="off"/>
    <Field label="Phone or email" name="contact" autocomplete="off"/>
  </div>
  <label>"Notes for the weavers" <textarea name="notes"></textarea></label>
  <Field
    label="Promise it for"
    hint="The suggested day leaves some time to spare."
    name="promised"
    type="date"
    value={suggested_promise}
    required
  />
}

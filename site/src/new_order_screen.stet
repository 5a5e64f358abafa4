// The desk types a carpet's size, compares the looms, and places the order on one.
import calls
import editing { Draft }
import page
import router
import time { Date }
import widgets/dialog
import widgets/toasts
import ../../share/measures { Carpet, Incoming, RowsCameWith }
import ../../share/refusals { came_with_too_many }
import ../../src/estimates { Offer }
import ../../src/looms
import ../../src/orders { Commission, Placed }
import ./layout { DialogButtons, Field, Shell }
import ./offers { OfferList }
import ./words

view NewOrderScreen() at "/new-order" in Shell {
  live all_looms = await Server.looms.list()

  // The screen is one form, whichever loom is chosen. If the reply to Place order is lost, the page
  // finds the order by this id.
  var form_id = page.uuid()
  live found = Server.orders.placed_by(@form_id)
  var replied: Placed? = none
  var placed: Placed? = none

  task show_the_order {
    run while @placed is none
    restart on @found, @replied

    order = if @found is some(some(it)) { it } else { @replied else return }

    // Unless it's a timer that hides the form, Stet warns that its typing may not have been saved.
    await sleep(0ms)
    @placed = order
    toasts.show("Order {order.number} is in {order.loom_name}'s queue.", kind: :success)
    router.push("/orders/{order.number}")
  }

  <title>"New order"</title>
  <header>
    <hgroup>
      <h1>"New order"</h1>
      <p>"It joins the back of a queue, so it delays nothing that's been promised."</p>
    </hgroup>
  </header>
  if @placed is some(order) {
    <p class="empty">
      <a href="/orders/{order.number}">"Order {order.number} has been placed."</a>
    </p>
  } else {
    <OrderForm
      form_id={@form_id}
      has_looms={not @all_looms.is_empty()}
      on.placed={@replied = value}
    />
  }
}

// The text of a Commission's fields, which may not be valid yet.
data Typed { name: Text = "", customer: Text = "", contact: Text = "", notes: Text = "" }

// `rows_came_with` is none while its box is blank.
data Measures { carpet: Carpet, rows_came_with: RowsCameWith? }

view OrderForm(form_id: Str, has_looms: Bool, on.placed: Placed) {
  var draft = Draft<Measures>.blank()
  live rows_came_with = @draft.rows_came_with.value() else 0
  live has_too_many = @draft.carpet.rows.value() is some(rows) and @rows_came_with >= rows
  live carpet = if @has_too_many { none } else { @draft.value()?.carpet }
  var typed = Typed {}  // It's kept here, since each loom and size has a dialog of its own.

  <div class="aside-first">
    <form
      class="card"
      edits={edit @draft}
      key={1}
      data-validate-on-blur=""
      on.submit={check_measures(form)}
    >
      <h2>"The carpet"</h2>
      <Field label="Width in cm" inputmode="numeric" value={edit @draft.carpet.width} autofocus/>
      <Field label="Knots per row" inputmode="numeric" value={edit @draft.carpet.knots_per_row}/>
      <Field label="Number of rows" inputmode="numeric" value={edit @draft.carpet.rows}/>
      <Field
        label="Rows already woven"
        hint="Leave this blank for a new carpet."
        inputmode="numeric"
        value={edit @draft.rows_came_with}
        problem={if @has_too_many { came_with_too_many } else { "" }}
      />
      if @carpet is some(carpet) {
        <div>
          incoming = Incoming { carpet, rows_came_with: @rows_came_with }
          <p class="figure">{words.knots(incoming.knots_left())}</p>
          if @rows_came_with > 0 {
            <small class="hint">"still to tie, of {carpet.knots().with_commas()}"</small>
          }
        </div>
      }
      <button hidden>"Compare looms"</button>
    </form>
    <div>
      if not has_looms {
        <p class="empty">
          <span>"There are no looms yet. " <a href="/workshop">"Add one first."</a></span>
        </p>
      } else if @carpet is some(carpet) {
        <Comparison
          carpet={carpet}
          rows_came_with={@rows_came_with}
          form_id={form_id}
          typed={edit @typed}
          on.placed={on.placed(value)}
          key={(carpet.width, carpet.knots_per_row, carpet.rows, @rows_came_with)}
        />
      } else if @draft.carpet.value() is not none {
        <p class="empty">"Correct the rows already woven, to see the looms."</p>
      } else {
        <p class="empty">
          "Enter the carpet's three measures, to see which loom can finish it soonest."
        </p>
      }
    </div>
  </div>
}

// The estimates follow the typing. The form is only sent so that Enter says what's wrong or
// missing.
fn check_measures(_measures: Measures) {}

view Comparison(
  carpet: Carpet,
  rows_came_with: RowsCameWith,
  form_id: Str,
  edit typed: Typed,
  on.placed: Placed,
) {
  live choices = Server.estimates.for_carpet(carpet, rows_came_with)

  if @choices is some(choices) {
    if rows_came_with > 0 and not choices.offers.is_empty() {
      <p class="alert">
        "Choose the loom that this carpet is on. Neither that nor its {words.rows(rows_came_with)} already woven can be changed afterward."
      </p>
    }
    <OfferList choices={choices} empty="No loom can take this carpet.">
      view choose(offer, is_soonest) {
        <PlaceButton
          offer={offer}
          is_soonest={is_soonest}
          form_id={form_id}
          typed={edit @typed}
          on.placed={on.placed(value)}
        />
      }
    </OfferList>
  }
}

// The decision begins when the estimate is first shown, and not when the dialog opens, since the
// desk may already have quoted it to the customer.
view PlaceButton(
  offer: Offer,
  is_soonest: Bool,
  form_id: Str,
  edit typed: Typed,
  on.placed: Placed,
) {
  live decision = calls.deciding_on(offer.estimate)
  var is_open = false
  var is_in_doubt = false

  action place(commission: Commission, promised: Date) {
    skip if running

    @is_in_doubt = false
    number = await Server.orders.place(
      form_id, @decision.seen, commission, promised,
    ) catch refusal {
      // Stet's own notice would outlast the form, and cast doubt on an order that's been found.
      if refusal.kind is :uncertain {
        @is_in_doubt = true
        return
      }

      fail words.about_queue(refusal, offer.loom_name)
    }

    await on.placed(Placed { number, loom_name: offer.loom_name })
  }

  <button
    class.primary={is_soonest}
    aria-label="Choose {offer.loom_name}"
    on.click={@is_open = true}
  >
    "Choose"
  </button>
  if @is_open {
    <dialog.AlertDialog aria-label="Place the order" on.close={@is_open = false}>
      <h2>"Weave it on {offer.loom_name}"</h2>
      <p class="estimate">
        "Ready in {words.working_days(offer.working_days)}, on {words.full_day(offer.estimate.finish)}."
      </p>
      <form on.submit={place(form)}>
        <CommissionFields typed={edit @typed} suggested_promise={offer.suggested_promise}/>
        if @is_in_doubt {
          <p class="alert warning" role="alert">
            "This order may not have been saved. Press Place order again, which can't place it twice."
          </p>
        }
        <DialogButtons submit="Place order" on.cancel={@is_open = false}/>
      </form>
    </dialog.AlertDialog>
  }
}

view CommissionFields(edit typed: Typed, suggested_promise: Date) {
  <Field
    label="Carpet"
    name="name"
    value={edit @typed.name}
    placeholder="Heriz medallion"
    required
    autofocus
  />
  <div class="pair">
    <Field
      label="Customer"
      name="customer"
      value={edit @typed.customer}
      required
      autocomplete="off"
    />
    <Field label="Phone or email" name="contact" value={edit @typed.contact} autocomplete="off"/>
  </div>
  <label>
    "Notes for the weavers" <textarea name="notes" value={edit @typed.notes}></textarea>
  </label>
  <Field
    label="Promise it for"
    hint="The suggested day leaves some time to spare."
    name="promised"
    type="date"
    value={suggested_promise}
    required
  />
}

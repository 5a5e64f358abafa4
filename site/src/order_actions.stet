// What the desk can do from an order's screen.
import calls
import editing { Draft }
import icons { Icon }
import widgets/dialog
import widgets/menus
import ../../src/orders { Canceling, Commission }
import ../../src/progress { Progress }
import ./layout { DialogButtons, Field }
import ./words

type OpenDialog = details | promise

pub view OrderActions(order: Progress, commission: Commission) {
  live decision = calls.deciding_on(Canceling { number: order.number, rows_done: order.rows_done })
  live is_open = order.stage is :waiting | :weaving
  var shown: OpenDialog? = none

  action cancel() {
    skip if running

    is_sure = await dialog.confirm(
      "Cancel {order.name}?",
      detail: "It has {words.rows_woven(order)}. It will leave its loom's queue for good.",
      accept: "Cancel the order",
      decline: "Keep it",
      is_destructive: true,
    )

    if is_sure { await Server.orders.cancel(@decision.seen) }
  }

  <div class="row">
    if order.stage is :waiting {
      <a class="button" href="/orders/{order.number}/move">"Move to another loom"</a>
    }
    if @is_open {
      <button on.click={@shown = :promise}>"Change the promise"</button>
    }
    <menus.Menu class="icon" aria-label="More">
      view label() { <Icon name={icons.ellipsis}/> }
      <menus.MenuItem on.click={@shown = :details}>"Edit the details"</menus.MenuItem>
      if @is_open {
        <menus.MenuItem on.click={cancel()}>"Cancel the order…"</menus.MenuItem>
      }
    </menus.Menu>
  </div>
  match @shown {
    some(:details) => <DetailsDialog
      number={order.number}
      commission={commission}
      on.close={@shown = none}
    />
    some(:promise) => <PromiseDialog order={order} on.close={@shown = none}/>
    none => {}
  }
}

view DetailsDialog(number: Int, commission: Commission, on.close) {
  var draft = Draft.of(commission)

  <dialog.Dialog aria-label="Edit the details" on.close={on.close()}>
    <h2>"Order {number}"</h2>
    <form
      edits={edit @draft}
      key={number}
      on.submit={
        await Server.orders.update(number, form)
        await on.close()
      }
    >
      <Field label="Carpet" value={edit @draft.name} required autofocus/>
      <div class="pair">
        <Field label="Customer" value={edit @draft.customer} required/>
        <Field label="Phone or email" value={edit @draft.contact}/>
      </div>
      <label>"Notes for the weavers" <textarea value={edit @draft.notes}></textarea></label>
      <small class="hint">
        "A new size needs a new order, since it would change other carpets' dates."
      </small>
      <DialogButtons submit="Save" on.cancel={on.close()}/>
    </form>
  </dialog.Dialog>
}

view PromiseDialog(order: Progress, on.close) {
  var draft = Draft.of(order.promised)

  <dialog.Dialog aria-label="Change the promise" on.close={on.close()}>
    <h2>"Change the promise"</h2>
    if order.finish is some(day) {
      <p>"{order.name} should be ready on {words.full_day(day)}."</p>
    }
    <form
      edits={edit @draft}
      key={order.number}
      on.submit={
        await Server.orders.set_promise(order.number, form)
        await on.close()
      }
    >
      <Field
        label="Promise it for"
        hint="Agree the new day with the customer first."
        name="promised"
        type="date"
        value={edit @draft}
        required
      />
      <DialogButtons submit="Save" on.cancel={on.close()}/>
    </form>
  </dialog.Dialog>
}

// The desk compares the other looms for a carpet that hasn't begun, and moves it to one.
import calls
import router
import widgets/dialog
import widgets/toasts
import ../../share/refusals { needs_loom_checked }
import ../../src/estimates { Offer }
import ../../src/order_book { OrderPage }
import ../../src/orders
import ./layout { Shell }
import ./offers { OfferList }
import ./words

view MoveScreen(number: Int) at "/orders/{number}/move" in Shell {
  live page = await Server.order_book.one(number)
  live choices = await Server.estimates.for_move(number)
  live order = @page.order
  live ready = @order.finish.map(day => words.full_day(day)) else "years from now"

  <title>"Move {@order.name}"</title>
  <header>
    <hgroup>
      <h1>"Move {@order.name}"</h1>
      if @order.stage is :waiting {
        <p>
          "On {@page.loom_name} it's ready {@ready}. It's promised for {words.full_day(@order.promised)}."
        </p>
      }
    </hgroup>
    <a class="button" href="/orders/{number}">"Back to the order"</a>
  </header>
  if @order.stage is :waiting {
    // Rows are logged after they're woven, so the server can't know.
    <p class="alert">
      "Weaving may have begun and not been logged yet. Check {@page.loom_name} before you move it."
    </p>
    <OfferList
      choices={@choices}
      empty="No other loom can take this carpet."
      to_beat={@order.finish}
    >
      view choose(offer, _) {
        <MoveButton page={@page} offer={offer}/>
      }
    </OfferList>
  } else if @order.stage is :canceled {
    <p class="empty">"This order has been canceled."</p>
  } else {
    <p class="empty">"Weaving has begun, so this carpet stays on {@page.loom_name}."</p>
  }
}

view MoveButton(page: OrderPage, offer: Offer) {
  live decision = calls.deciding_on(offer.estimate)

  // Only the server knows whether the move can be made at all, so the page asks when told to.
  fn move_here() {
    (number, seen, loom_name) = (page.order.number, copy @decision.seen, copy offer.loom_name)
    await Server.orders.move_to(number, seen, none) catch refusal {
      if refusal.code != needs_loom_checked { fail words.about_queue(refusal, loom_name) }
      checked_loom = copy page.loom_id
      is_checked = await dialog.confirm(
        "Check {page.loom_name} before you move {page.order.name}",
        detail: refusal.message,
        accept: "I've checked that weaving hasn't begun",
      )

      if not is_checked { return }
      await Server.orders.move_to(number, seen, checked_loom) catch again {
        fail words.about_queue(again, loom_name)
      }
    }

    toasts.show("Order {number} is in {loom_name}'s queue.", kind: :success)
    router.push("/orders/{number}")
  }

  <div class="row">
    if offer.estimate.finish > page.order.promised { <span class="badge danger">"Late"</span> }
    <button aria-label="Move to {offer.loom_name}" on.click={await move_here()}>"Move here"</button>
  </div>
}

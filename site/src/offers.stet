// The looms that could take a carpet, side by side.
import time { Date }
import ../../src/estimates { Choices, Offer, RuledOut }
import ./loom_warning { LoomWarning, OffBadge }
import ./words

// `choose` draws the button for an offer, and is told whether that's the soonest, which a stopped
// loom's never is. Nor is a part-woven carpet's, which can only go on the loom that it's on. For a
// carpet that's already in a queue, it also has to be earlier than `to_beat`.
pub view OfferList(choices: Choices, empty: Str, to_beat: Date? = none, choose: view(Offer, Bool)) {
  live longest = choices.offers.map(offer => offer.working_days).max() else 1

  if choices.offers.is_empty() { <p class="empty">{empty}</p> }
  <ol class="offers">
    for i, offer in choices.offers key offer.estimate.loom_id {
      is_soonest = i == 0
        and not offer.is_stopped
        and offer.estimate.rows_came_with == 0
        and not (to_beat is some(day) and day <= offer.estimate.finish)
      <li class="card" class.soonest={is_soonest}>
        <OfferFacts offer={offer} longest={@longest} is_soonest={is_soonest}/>
        <div class="choose">choose(offer, is_soonest)</div>
      </li>
    }
  </ol>
  <ul class="ruled-out muted">
    for loom in choices.ruled_out { <li>{why_not(loom)}</li> }
  </ul>
}

view OfferFacts(offer: Offer, longest: Int, is_soonest: Bool) {
  live waiting = 100 * offer.days_waiting / longest
  live weaving = 100 * offer.working_days / longest - @waiting

  <div class="loom">
    <h3>{offer.loom_name}</h3>
    if is_soonest { <span class="badge success">"Soonest"</span> }
    <OffBadge until={offer.off_until}/>
    <LoomWarning has_weavers={offer.has_weavers} days_unlogged={offer.days_unlogged}/>
    <small>"{offer.loom_width} cm · {words.pace(offer.pace, offer.is_pace_fixed)}"</small>
  </div>
  <p class="when">
    <strong>{words.working_days(offer.working_days)}</strong>
    if offer.days_off > 0 {
      <small>"The loom is off for {offer.days_off.with_commas()} of them"</small>
    }
    <small>"Ready {words.full_day(offer.estimate.finish)}"</small>
  </p>
  <div class="wait">
    <div class="bar" aria-hidden="true">
      <span class="queued" style.width="{@waiting}%"></span>
      <span class="woven" style.width="{@weaving}%"></span>
    </div>
    <small>{whats_ahead(offer)}</small>
  </div>
}

fn whats_ahead(offer: Offer) -> Text {
  if offer.carpets_ahead == 0 { return "Nothing is ahead of it." }
  carpets = offer.carpets_ahead.with_noun("carpet", "carpets")
  wait = if offer.days_waiting == 0 {
    "the rest of today"
  } else {
    words.working_days(offer.days_waiting)
  }

  "Waits {wait} for {carpets}, with {words.knots(offer.knots_ahead)} to tie."
}

fn why_not(loom: RuledOut) -> Text {
  match loom.obstacle {
    :too_narrow => "{loom.loom_name} is too narrow, at {loom.loom_width} cm."
    :closed => "{loom.loom_name} is closed to new orders."
    :too_far_off => "{loom.loom_name} would take many years."
    :has_queue => "{loom.loom_name} has carpets in its queue."
  }
}

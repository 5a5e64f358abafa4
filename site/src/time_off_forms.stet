// A loom's time off, on its own screen, where the desk adds, changes and removes it.
import calls { CallError, Edit }
import editing { Draft }
import form_state
import widgets/dialog
import ../../share/refusals { needs_risks_confirmed }
import ../../src/time_off { AtRisk, ListedSpell, SpellDetails }
import ./layout { DialogButtons, Field }
import ./words

pub view TimeOff(loom_id: Str, spells: [ListedSpell], is_desk: Bool) {
  var is_adding = false

  if spells.is_empty() { <p class="muted">"None is planned."</p> }
  <ul class="list time-off">
    for spell in spells {
      dates = words.full_days(spell.days.first, spell.days.last)
      <li>
        <div>
          <strong>{dates}</strong>
          if spell.details is some(details) { <small>{details.reason}</small> }
        </div>
        if spell.details is some(details) {
          <SpellActions loom_id={loom_id} id={spell.id} details={details} dates={dates}/>
        }
      </li>
    }
  </ul>
  if is_desk {
    <div><button on.click={@is_adding = true}>"Add time off"</button></div>
  }
  if @is_adding {
    <NewSpellDialog loom_id={loom_id} on.close={@is_adding = false}/>
  }
}

view SpellActions(loom_id: Str, id: Str, details: SpellDetails, dates: Str) {
  live decision = calls.deciding_on(details)
  var question: Question? = none
  var is_editing = false

  fn remove(asked: Question?) {
    @question = await save_or_ask(loom_id, id, none, asked, confirmed => {
      await Server.time_off.remove(loom_id, id, @decision.seen, confirmed)
    })
  }

  <button aria-label="Change {dates}" on.click={@is_editing = true}>"Change"</button>
  <form on.submit={await remove(@question.take())}>
    <button aria-label="Remove {dates}">"Remove"</button>
    <RiskDialog question={edit @question}/>
  </form>
  if @is_editing {
    <EditSpellDialog loom_id={loom_id} id={id} details={details} on.close={@is_editing = false}/>
  }
}

view NewSpellDialog(loom_id: Str, on.close) {
  var draft = Draft<SpellDetails>.blank()
  var question: Question? = none

  fn add(asked: Question?, typed: SpellDetails) -> Question? {
    await save_or_ask(loom_id, none, typed, asked, confirmed => {
      _ = await Server.time_off.add(loom_id, typed, confirmed)
    })
  }

  <dialog.Dialog aria-label="Add time off" on.close={on.close()}>
    <h2>"Add time off"</h2>
    <form
      edits={edit @draft}
      key={1}
      data-never-store=""
      on.submit={
        asked = @question.take()
        @question = await add(asked, form)
        if @question is none {
          form.reset()
          await on.close()
        }
      }
    >
      <SpellFields spell={edit @draft}/>
      <DialogButtons submit="Save" on.cancel={on.close()}/>
      <RiskDialog question={edit @question}/>
    </form>
  </dialog.Dialog>
}

view EditSpellDialog(loom_id: Str, id: Str, details: SpellDetails, on.close) {
  var draft = Draft.of(details)
  var question: Question? = none

  fn update(asked: Question?, change: Edit<SpellDetails>) -> Question? {
    await save_or_ask(loom_id, id, form_state.typed(change), asked, confirmed => {
      await Server.time_off.update(loom_id, id, change, confirmed)
    })
  }

  <dialog.Dialog aria-label="Change time off" on.close={on.close()}>
    <h2>"Change time off"</h2>
    <form
      edits={edit @draft}
      key={id}
      data-never-store=""
      on.submit={
        asked = @question.take()
        @question = await update(asked, form)
        if @question is none { await on.close() }
      }
    >
      <SpellFields spell={edit @draft}/>
      <DialogButtons submit="Save" on.cancel={on.close()}/>
      <RiskDialog question={edit @question}/>
    </form>
  </dialog.Dialog>
}

// A weaver may use this device next, so neither the page nor the browser keeps a reason.
view SpellFields(edit spell: Draft<SpellDetails>) {
  <Field
    label="Reason"
    hint="Weavers see the dates, but not this."
    value={edit @spell.reason}
    autocomplete="off"
    required
    autofocus
  />
  <div class="pair">
    <Field label="First day" type="date" value={edit @spell.first} required/>
    <Field label="Last day, if later" type="date" value={edit @spell.last}/>
  </div>
}

// The carpets that a change would make late, which the desk has yet to confirm.
data Question { carpets: List<AtRisk>, has_changed: Bool }

// Returns none once the change is saved. `asked` is what this press confirms, and `typed` is none
// for a removal.
fn save_or_ask(
  loom_id: Str,
  id: Text?,
  typed: SpellDetails?,
  asked: Question?,
  save: fn(List<AtRisk>) fails CallError,
) -> Question? {
  loop {
    carpets = await Server.time_off.at_risk(loom_id, id, typed?.first, typed?.last)
    if not carpets.is_empty() and carpets != asked?.carpets {
      return Question { carpets, has_changed: asked is not none }
    }

    await save(carpets) catch refusal {
      if refusal.code == needs_risks_confirmed { continue }
      fail refusal
    }

    return none
  }
}

// It goes inside a form, which going ahead sends again. With `dialog.confirm`, a refused save and
// the next would be one press, and Stet would then warn that the typing may not have been saved.
view RiskDialog(edit question: Question?) {
  if @question is some(Question { carpets, has_changed }) {
    <dialog.AlertDialog class="at-risk" aria-label="Promises at risk" on.close={@question = none}>
      <h2>"This would make {carpets.size.with_noun("carpet", "carpets")} late"</h2>
      if has_changed {
        <p class="alert warning">
          "Nothing was saved, since this list has changed. Check it again."
        </p>
      }
      <ul class="list">
        for carpet in carpets key carpet.number {
          ready = carpet.finish.map(day => words.full_day(day)) else "years from now"
          <li>
            <div>
              <strong>"{carpet.name}, order {carpet.number}"</strong>
              <small>"Promised for {words.full_day(carpet.promised)}. Ready {ready}."</small>
            </div>
          </li>
        }
      </ul>
      <footer>
        <button class="danger">"Go ahead anyway"</button>
        <button type="button" autofocus on.click={@question = none}>"Go back"</button>
      </footer>
    </dialog.AlertDialog>
  }
}

// The dialogs in which the desk describes a loom.
import editing { Draft }
import widgets/dialog
import ../../src/looms { ListedLoom, LoomDetails }
import ./layout { DialogButtons, Field }

pub view NewLoomDialog(on.close) {
  var draft = Draft<LoomDetails>.blank()

  <dialog.Dialog aria-label="A new loom" on.close={on.close()}>
    <h2>"A new loom"</h2>
    <form
      edits={edit @draft}
      key={1}
      on.submit={
        _ = await Server.looms.add(form)
        form.reset()
        await on.close()
      }
    >
      <LoomFields loom={edit @draft}/>
      <DialogButtons submit="Add loom" on.cancel={on.close()}/>
    </form>
  </dialog.Dialog>
}

pub view EditLoomDialog(loom: ListedLoom, on.close) {
  var draft = Draft.of(loom.details)

  <dialog.Dialog aria-label="Edit the loom" on.close={on.close()}>
    <h2>"Edit {loom.details.name}"</h2>
    <form
      edits={edit @draft}
      key={loom.id}
      on.submit={
        await Server.looms.update(loom.id, form)
        await on.close()
      }
    >
      <LoomFields loom={edit @draft}/>
      <Field
        label="Fixed pace"
        hint="Knots a day. Every date on this loom goes by it, whatever the log says. Clear it to hand the pace back to the log."
        inputmode="numeric"
        value={edit @draft.fixed_pace}
      />
      <label>
        <input type="checkbox" checked={edit @draft.takes_orders}/> "Open to new orders"
      </label>
      <DialogButtons submit="Save" on.cancel={on.close()}/>
    </form>
  </dialog.Dialog>
}

view LoomFields(edit loom: Draft<LoomDetails>) {
  <Field label="Name" value={edit @loom.name} required autofocus/>
  <Field
    label="Width in cm"
    hint="The widest carpet that it can take."
    inputmode="numeric"
    value={edit @loom.width}
    required
  />
  <Field
    label="Starting pace"
    hint="Knots a day, by all its weavers together. One weaver often ties 5,000 to 10,000. After three logged days, the log takes over."
    inputmode="numeric"
    value={edit @loom.starting_pace}
    required
  />
}

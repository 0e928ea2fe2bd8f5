// Adding a model to the catalog, and editing one.
import editing { Draft }
import widgets/dialog
import ../../share/gear { Kind, Model }
import ../../src/stock { StockedModel }
import ./layout { DialogButtons, Field }

// `packs` are the ice packs that a cooler can be packed with, and `on.add` gets the new id.
pub view NewModelDialog(packs: List<StockedModel>, on.add: Text, on.close) {
  var draft = Draft<Model>.blank()

  <dialog.Dialog aria-label="Add a model" on.close={on.close()}>
    <form
      edits={edit @draft}
      key="new"
      on.submit={await on.add(await Server.stock.add_model(form))}
    >
      <h2>"Add a model"</h2>
      <label>
        "Kind"
        <select value={edit @draft.kind} required on.change={@draft.ice.switch(false)}>
          <option value="">"Choose…"</option>
          for kind in Kind.all { <option value={kind.name}>{kind.title}</option> }
        </select>
      </label>
      <ModelFields model={edit @draft} packs={packs}/>
      <DialogButtons verb="Save" on.cancel={on.close()}/>
    </form>
  </dialog.Dialog>
}

pub view ModelEditor(stocked: StockedModel, packs: List<StockedModel>, on.close) {
  var draft = Draft.of(stocked.model)

  <dialog.Dialog aria-label="Edit a model" on.close={on.close()}>
    <form
      edits={edit @draft}
      key={stocked.id}
      on.submit={
        await Server.stock.change_model(stocked.id, form)
        await on.close()
      }
    >
      <h2>"Edit {stocked.model.name}"</h2>
      <ModelFields model={edit @draft} packs={packs}/>
      <DialogButtons verb="Save" on.cancel={on.close()}/>
    </form>
  </dialog.Dialog>
}

view ModelFields(edit model: Draft<Model>, packs: List<StockedModel>) {
  <Field label="Name" required value={edit @model.name}/>
  <Field label="Description" value={edit @model.description}/>
  <div class="numbers">
    <Field label="Liters" type="number" required value={edit @model.liters}/>
    <Field label="Hours of cold" type="number" required value={edit @model.cold_hours}/>
    <Field label="Freezer slots" type="number" required value={edit @model.recovery.freezer_slots}/>
    <Field label="Hours to wash" type="number" required value={edit @model.recovery.wash_hours}/>
    <Field label="Hours to dry" type="number" required value={edit @model.recovery.dry_hours}/>
    <Field label="Hours to chill" type="number" required value={edit @model.recovery.chill_hours}/>
  </div>
  if @model.kind.value() == :cooler and not packs.is_empty() {
    <label><input type="checkbox" checked={edit @model.ice}/>"Offer it as a kit, with ice"</label>
    if @model.ice.is_on() {
      <div class="numbers">
        <label>
          "Ice pack"
          <select value={edit @model.ice.model_id} required>
            <option value="">"Choose…"</option>
            for pack in packs { <option value={pack.id}>{pack.model.name}</option> }
          </select>
        </label>
        <Field label="Packs in a kit" type="number" required value={edit @model.ice.quantity}/>
      </div>
    }
  }
}

// What the food bank owns. Staff can read it, and the coordinator changes it.
import editing { Draft }
import fields
import extra/data_table
import widgets/dialog
import widgets/toasts
import ../../share/gear { Model, Slots }
import ../../src/account
import ../../src/stock { StockedModel }
import ./layout { DialogButtons, Field, Shell }
import ./model_forms { ModelEditor, NewModelDialog }

data StockRow { id: Text, kind: Text, pieces: Int, model: Model }

StockRow is fields.Fields

type Overlay = nothing | new_model | editor(id: Text) | more(id: Text)

view StockScreen() at "/stock" in Shell {
  live me = await Server.account.me()
  live owned = await Server.stock.list()
  live may_manage = @me.role.may(:manage)
  live packs = @owned.models.filter(it => it.model.kind is :ice_pack)
  live rows = @owned.models.map(it => StockRow {
    id: it.id,
    kind: it.model.kind.title,
    pieces: it.pieces,
    model: it.model,
  })

  live columns = [
    data_table.column("model.name", "Name"),
    data_table.column("kind", "Kind"),
    data_table.column("pieces", "In service"),
    data_table.column("model.liters", "Liters"),
    data_table.column("model.cold_hours", "Cold, h"),
    data_table.column("model.recovery.wash_hours", "Wash, h"),
    data_table.column("model.recovery.dry_hours", "Dry, h"),
    data_table.column("model.recovery.chill_hours", "Chill, h"),
    data_table.column("model.recovery.freezer_slots", "Slots"),
    data_table.actions_column("Actions", width: 180),
  ]
  live table = data_table.table(@rows, row => row.id, @columns)
  var overlay = Overlay.nothing

  <title>"Stock"</title>
  <header>
    <hgroup>
      <h1>"Stock"</h1>
      <p>
        "A change to a recovery time applies to every booking, and the desk flags any that no longer fit."
      </p>
    </hgroup>
    if @may_manage {
      <button class="primary" on.click={@overlay = :new_model}>"Add a model"</button>
    }
  </header>
  if @may_manage { <FreezerSize slots={@owned.freezer_slots}/> }
  <data_table.DataTable
    table={@table}
    label="Models"
    empty="Add your ice packs first, and then the coolers that go with them."
  >
    view cell(row, field) {
      if field != "actions" {
        "{@table.cell_text(row, field)}"
      } else if @may_manage {
        <button
          class="small ghost"
          aria-label="Edit {row.model.name}"
          on.click={@overlay = :editor(row.id)}
        >
          "Edit"
        </button>
        " "
        <button
          class="small"
          aria-label="Add pieces of {row.model.name}"
          on.click={@overlay = :more(row.id)}
        >
          "Add pieces"
        </button>
      }
    }
  </data_table.DataTable>
  match @overlay {
    :nothing => {}
    :new_model => <NewModelDialog
      packs={@packs}
      on.add={@overlay = :more(value)}
      on.close={@overlay = :nothing}
    />
    :editor(id) => if @owned.models.first_where(it => it.id == id) is some(stocked) {
      <ModelEditor stocked={stocked} packs={@packs} on.close={@overlay = :nothing}/>
    }
    :more(id) => if @owned.models.first_where(it => it.id == id) is some(stocked) {
      <MorePieces stocked={stocked} on.close={@overlay = :nothing}/>
    }
  }
}

view FreezerSize(slots: Slots) {
  var draft = Draft.of(slots)

  <form
    class="row freezer-size"
    edits={edit @draft}
    key="freezer"
    on.submit={
      await Server.stock.resize_freezer(form)
      toasts.show("The freezer's size has been saved.", kind: :success)
    }
  >
    <Field label="Slots in the freezer" type="number" required value={edit @draft}/>
    <button>"Save size"</button>
  </form>
}

view MorePieces(stocked: StockedModel, on.close) {
  <dialog.Dialog aria-label="Add pieces" on.close={on.close()}>
    <form
      on.submit={
        tags = await Server.stock.add_pieces(stocked.id, form)
        toasts.show("Added {tags.join(", ")}.", kind: :success)
        await on.close()
      }
    >
      <hgroup>
        <h2>"Add pieces of {stocked.model.name}"</h2>
        <p>"They get the next free numbers, and wait for their first wash."</p>
      </hgroup>
      <Field label="Letters on the tag" name="prefix" placeholder="Such as GP" required autofocus/>
      <Field label="How many" name="count" type="number" required/>
      <DialogButtons verb="Add" on.cancel={on.close()}/>
    </form>
  </dialog.Dialog>
}

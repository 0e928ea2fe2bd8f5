// The pantries, which the coordinator adds and edits beside the people who lead them.
import editing { Draft }
import widgets/dialog
import ../../src/pantries { Details, ListedPantry }
import ./layout { DialogButtons, Field }

pub view PantryList(pantries: List<ListedPantry>, may_manage: Bool) {
  var is_adding = false
  var open_id = ""

  <aside class="card stack pantries">
    <div class="row">
      <h2>"Pantries"</h2>
      if may_manage {
        <button class="small end" on.click={@is_adding = true}>"Add a pantry"</button>
      }
    </div>
    if pantries.is_empty() { <p class="empty">"There are no pantries yet."</p> }
    <ul class="list">
      for pantry in pantries {
        <li>
          <div>{pantry.details.name} <small>{pantry.details.contact}</small></div>
          if may_manage {
            <button
              class="small ghost"
              aria-label="Edit {pantry.details.name}"
              on.click={@open_id = pantry.id}
            >
              "Edit"
            </button>
          }
        </li>
      }
    </ul>
    if @is_adding { <NewPantry on.close={@is_adding = false}/> }
    if pantries.first_where(it => it.id == @open_id) is some(pantry) {
      <PantryEditor pantry={pantry} on.close={@open_id = ""}/>
    }
  </aside>
}

view NewPantry(on.close) {
  var draft = Draft<Details>.blank()

  <dialog.Dialog aria-label="Add a pantry" on.close={on.close()}>
    <form
      edits={edit @draft}
      key="new"
      on.submit={
        _ = await Server.pantries.add(form)
        await on.close()
      }
    >
      <h2>"Add a pantry"</h2>
      <PantryFields details={edit @draft}/>
      <DialogButtons verb="Save" on.cancel={on.close()}/>
    </form>
  </dialog.Dialog>
}

view PantryEditor(pantry: ListedPantry, on.close) {
  var draft = Draft.of(pantry.details)

  <dialog.Dialog aria-label="Edit a pantry" on.close={on.close()}>
    <form
      edits={edit @draft}
      key={pantry.id}
      on.submit={
        await Server.pantries.change(pantry.id, form)
        await on.close()
      }
    >
      <h2>"Edit {pantry.details.name}"</h2>
      <PantryFields details={edit @draft}/>
      <DialogButtons verb="Save" on.cancel={on.close()}/>
    </form>
  </dialog.Dialog>
}

view PantryFields(edit details: Draft<Details>) {
  <Field label="Pantry's name" required value={edit @details.name}/>
  <Field label="Who to call" placeholder="A name and a phone number" value={edit @details.contact}/>
}

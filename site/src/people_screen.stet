// The staff's list of accounts. For anyone else the query is refused, and they get the error page.
import editing { Draft }
import fields
import extra/data_table
import widgets/dialog
import ../../share/roles { Role }
import ../../src/account
import ../../src/pantries { ListedPantry }
import ../../src/people { Person }
import ./layout { DialogButtons, Field, Shell }
import ./pantry_list { PantryList }

data PersonRow { name: Text, email: Text, role: Text, pantry: Text, status: Text, person: Person }

PersonRow is fields.Fields

view PeopleScreen() at "/people" in Shell {
  live everyone = await Server.people.list()
  live pantries = await Server.pantries.list()
  live me = await Server.account.me()
  live may_manage = @me.role.may(:manage)
  live rows = @everyone.map(person => row_for(person, @pantries))
  live columns = [
    data_table.column("name", "Name"),
    data_table.column("email", "Email"),
    data_table.column("role", "Role"),
    data_table.column("pantry", "Pantry"),
    data_table.column("status", "Account"),
    data_table.actions_column("Actions", width: 100),
  ]
  live table = data_table.table(@rows, row => row.person.id, @columns, default_sort: "name")
  var is_inviting = false
  var open_id = ""

  <title>"People"</title>
  <header>
    <hgroup>
      <h1>"People"</h1>
      <p>"A pantry lead can book once the coordinator has given them their pantry."</p>
    </hgroup>
    <button class="primary" on.click={@is_inviting = true}>"Invite someone"</button>
  </header>
  <div class="with-panel">
    <data_table.DataTable table={@table} label="People">
      view cell(row, field) {
        match field {
          "pantry"
            if row.pantry.is_empty() and row.person.role is :lead => <span class="badge warning">
              "Needs a pantry"
            </span>
          "actions" => if row.person.may_change {
            <button
              class="small"
              aria-label="Manage {row.email}"
              on.click={@open_id = row.person.id}
            >
              "Manage"
            </button>
          }
          else => "{@table.cell_text(row, field)}"
        }
      }
    </data_table.DataTable>
    <PantryList pantries={@pantries} may_manage={@may_manage}/>
  </div>
  if @is_inviting {
    <InviteDialog may_manage={@may_manage} on.close={@is_inviting = false}/>
  }
  if @everyone.first_where(it => it.id == @open_id) is some(person) {
    <PersonDialog
      person={person}
      pantries={@pantries}
      may_manage={@may_manage}
      on.close={@open_id = ""}
    />
  }
}

fn row_for(person: Person, pantries: [ListedPantry]) -> PersonRow {
  PersonRow {
    name: person.name,
    email: person.email,
    role: person.role.title,
    pantry: pantries.first_where(it => it.id == person.pantry_id)?.details.name else "",
    status: if person.is_disabled {
      "Disabled"
    } else if person.is_invited {
      "Invited"
    } else {
      "Active"
    },
    person,
  }
}

view InviteDialog(may_manage: Bool, on.close) {
  <dialog.Dialog aria-label="Invite someone" on.close={on.close()}>
    <form
      on.submit={
        await Server.people.invite(form)
        await on.close()
      }
    >
      <h2>"Invite someone"</h2>
      <Field label="Their name" name="name" required autocomplete="off"/>
      <Field label="Their email" name="email" type="email" required autocomplete="off"/>
      <label>
        "Their role"
        <select name="role">
          for role in Role.all.filter(it => may_manage or it is :lead) key role {
            <option value={role}>{role.title}</option>
          }
        </select>
      </label>
      <DialogButtons verb="Invite" on.cancel={on.close()}/>
    </form>
  </dialog.Dialog>
}

view PersonDialog(person: Person, pantries: List<ListedPantry>, may_manage: Bool, on.close) {
  <dialog.Dialog aria-label={person.name} on.close={on.close()}>
    <div class="stack">
      <hgroup><h2>{person.name}</h2><p>"{person.role.title}, {person.email}"</p></hgroup>
      if may_manage and person.role is :lead {
        <PantryForm person={person} pantries={pantries} on.close={on.close()}/>
      }
      if may_manage {
        <div class="row">
          for role in Role.all.filter(it => it != person.role) key role {
            <button on.click={await Server.people.set_role(person.id, role)}>
              "Make {role.title.lower_ascii()}"
            </button>
          }
        </div>
        <p class="muted">"A coordinator can demote or disable any other, including you."</p>
      }
      <div class="row">
        <button on.click={await Server.people.set_disabled(person.id, not person.is_disabled)}>
          if person.is_disabled { "Enable" } else { "Disable" }
        </button>
        if person.is_invited {
          <button on.click={await Server.people.withdraw(person.id)}>"Withdraw invitation"</button>
        }
        <button class="end" on.click={on.close()}>"Close"</button>
      </div>
    </div>
  </dialog.Dialog>
}

view PantryForm(person: Person, pantries: List<ListedPantry>, on.close) {
  var draft = Draft.of(person.pantry_id)

  <form
    edits={edit @draft}
    key={person.id}
    on.submit={
      await Server.pantries.set_lead(person.id, form)
      await on.close()
    }
  >
    <label>
      "Pantry"
      <select value={edit @draft}>
        <option value="">"None"</option>
        for pantry in pantries { <option value={pantry.id}>{pantry.details.name}</option> }
      </select>
    </label>
    <button class="primary">"Save pantry"</button>
  </form>
}

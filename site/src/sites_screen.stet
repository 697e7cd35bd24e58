// The committee's list of observing sites.
import calls
import editing { Draft }
import icons { Icon }
import extra/data_table
import widgets/combobox
import widgets/dialog
import ../../share/direction { isolated }
import ../../src/sites { ListedSite, SiteDetails }
import ./layout { DialogFooter, Field, Layout }
import ./typed_text { Isolated }
import ./words

const columns = [
  data_table.column("details.name", "Site"),
  data_table.column("details.zone", "Time zone"),
  data_table.column("observers", "Observers", sortable: false, cell_class: "wrap"),
  data_table.actions_column("Actions", width: 90),
]

view SitesScreen() at "/sites" in Layout {
  live listed = await Server.sites.list()
  live table = data_table.table(@listed, site => "{site.id}", columns, default_sort: "details.name")
  var is_adding = false
  var edited_id: Int? = none

  <title>"Sites"</title>
  <header>
    <hgroup>
      <h1>"Sites"</h1>
      <p>"The places where observers watch the western horizon."</p>
    </hgroup>
    <button class="primary" on.click={@is_adding = true}>
      <Icon name={icons.plus}/>"Add a site"
    </button>
  </header>
  <data_table.Table table={@table} label="Sites" empty="There are no sites yet. Add the first one.">
    view cell(site, field) {
      <SiteCell site={site} field={field} on.edit={@edited_id = site.id}/>
    }
  </data_table.Table>
  if @table.page_count > 1 { <data_table.Footer table={@table}/> }

  if @is_adding { <SiteDialog site={none} on.close={@is_adding = false}/> }
  if @listed.first_where(site => site.id == @edited_id) is some(edited) {
    <SiteDialog site={edited} on.close={@edited_id = none}/>
  }
}

view SiteCell(site: ListedSite, field: Str, on.edit) {
  match field {
    "details.name" => {
      <strong><Isolated text={site.details.name}/></strong>
      if site.details.is_retired { " " <span class="badge">"Retired"</span> }
    }
    "details.zone" => "{words.zone(site.details.zone)}"
    "observers" => {
      if site.observers.is_empty() {
        <a href="/people">"Post an observer"</a>
      } else {
        {site.observers.map(name => isolated(name)).join(", ")}
      }
    }
    else => <button class="small" aria-label="Edit {site.details.name}" on.click={on.edit()}>
      "Edit"
    </button>
  }
}

// `site` is none while one is being added.
view SiteDialog(site: ListedSite?, on.close) {
  live title = if site is none { "Add a site" } else { "Edit the site" }
  var draft = Draft.of(site?.details)

  <dialog.Dialog aria-label={@title} on.close={on.close()}>
    <h2>{@title}</h2>
    <form
      edits={edit @draft}
      key={site?.id else 0}
      on.submit={
        if site is some(saved) {
          await Server.sites.update(saved.id, form)
        } else {
          _ = await Server.sites.add(form)
        }
        on.close()
      }
    >
      <Field
        label="Name"
        value={edit @draft.name}
        dir="auto"
        placeholder="Signal Hill, Cape Town"
        required
      />
      <ZoneField zone={edit @draft.zone}/>
      if site is not none {
        <label><input type="checkbox" checked={edit @draft.is_retired}/>"Retired"</label>
      }
      <DialogFooter submit="Save" on.cancel={on.close()}/>
    </form>
  </dialog.Dialog>
}

view ZoneField(edit zone: Draft<Text>) {
  live found = Server.sites.zones(@zone.text())
  live offered = calls.keep_previous(@found)

  <div>
    <label>
      "Time zone"
      <combobox.Combobox
        aria-label="Time zone"
        form-part={edit @zone}
        placeholder="Type a large city, such as Riyadh"
        text={@zone.text()}
        options={@offered.value else []}
        mode={:auto_highlight}
        on.input={@zone.set(value)}
        on.pick={@zone.set(value)}
      >
        view row(name) { {name} }
      </combobox.Combobox>
    </label>
  </div>
}

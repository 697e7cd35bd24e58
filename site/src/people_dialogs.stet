// Inviting someone, and posting an observer to a site.
import editing { Draft }
import widgets/dialog
import widgets/toasts
import ../../share/direction { isolated }
import ../../src/people { Person }
import ../../src/roles { Role }
import ../../src/sites { ListedSite }
import ./layout { DialogFooter, Field }
import ./typed_text { Isolated }

pub table role_name(role: Role) -> Str {
  :observer => "Observer"
  :member   => "Committee member"
  :chair    => "Chair"
}

pub view InviteDialog(listed: List<ListedSite>, is_chair: Bool, on.close) {
  var role = Role.observer

  <dialog.Dialog aria-label="Invite someone" on.close={on.close()}>
    <h2>"Invite someone"</h2>
    <form
      on.submit={
        await Server.people.invite(form)
        toasts.show("The invitation is on its way.", kind: :success)
        on.close()
      }
    >
      <Field label="Their name" name="name" dir="auto" required autocomplete="off"/>
      <Field label="Their email" name="email" type="email" required autocomplete="off"/>
      <label>
        "Their role"
        <select name="role" value={edit @role}>
          for choice in Role.all.filter(it => is_chair or it is :observer) key choice {
            <option value={choice}>{role_name(choice)}</option>
          }
        </select>
      </label>
      if @role is :observer {
        <label>
          "Their site" <select name="site_id"><SiteOptions listed={listed}/></select>
        </label>
      } else if @role is :chair {
        <p class="muted">"A chair can demote or disable any other chair, including you."</p>
      }
      <DialogFooter submit="Send invitation" on.cancel={on.close()}/>
    </form>
  </dialog.Dialog>
}

pub view PostDialog(listed: List<ListedSite>, person: Person, on.close) {
  var draft = Draft.of(person.post)

  <dialog.Dialog aria-label="Post to a site" on.close={on.close()}>
    <h2>"Post "<Isolated text={person.name}/>" to a site"</h2>
    <form
      edits={edit @draft}
      key={person.id}
      on.submit={
        await Server.people.post(person.id, form)
        on.close()
      }
    >
      <label>
        "Their site"
        <select value={edit @draft.site_id}><SiteOptions listed={listed}/></select>
      </label>
      <p class="muted">"They'll report for this site, and see its reports."</p>
      <DialogFooter submit="Save" on.cancel={on.close()}/>
    </form>
  </dialog.Dialog>
}

view SiteOptions(listed: List<ListedSite>) {
  <option value="">"Not posted"</option>
  for site in listed.sorted_by(it => it.details.name[..]) {
    <option value="{site.id}">
      {isolated(site.details.name)}
      if site.details.is_retired { " (retired)" }
    </option>
  }
}

// Every evening, past and planned.
import editing { Draft }
import icons { Icon }
import locale
import router
import time { Date }
import extra/data_table
import widgets/dialog
import ../../share/months { Month }
import ../../src/account
import ../../src/evenings { EveningDetails, ListedEvening }
import ./layout { DialogFooter, Field, Layout }
import ./rank
import ./words

const columns = [
  data_table.column("evening.month", "Month", sortable: false),
  data_table.column("date", "Evening"),
  data_table.column("ruling", "First day of the month", sortable: false),
  data_table.column("turnout.stage", "Reports", sortable: false),
]

view EveningsScreen() at "/evenings" in Layout {
  live listed = await Server.evenings.list()
  live me = await Server.account.me()
  live table = data_table.table(@listed, it => "{it.date}", columns, default_sort: "-date")
  var is_planning = false

  <title>"Evenings"</title>
  <header>
    <hgroup>
      <h1>"Evenings"</h1>
      <p>"Each evening on which the committee looks for a new crescent."</p>
    </hgroup>
    if rank.is_on_committee(@me) {
      <button class="primary" on.click={@is_planning = true}>
        <Icon name={icons.plus}/>"Plan an evening"
      </button>
    }
  </header>
  <data_table.Table table={@table} label="Evenings" empty="No evening has been planned yet.">
    view cell(row, field) {
      match field {
        "evening.month" => <a class="row-link" href="/evenings/{row.date}">
          <strong>{words.month(row.evening)}</strong>
        </a>
        "date" => "{locale.date(row.date, :full)}"
        "turnout.stage" => "{words.turnout(row.turnout)}"
        else => <FirstDay listed={row}/>
      }
    }
  </data_table.Table>
  if @table.page_count > 1 { <data_table.Footer table={@table}/> }
  if @is_planning { <PlanDialog on.close={@is_planning = false}/> }
}

// On a phone, data_table gives each cell a line only if the table has a badge somewhere, and
// otherwise puts them in narrow columns. So a first day is a badge too, though it's drawn as plain
// text, or a list with every evening decided would be laid out differently.
view FirstDay(listed: ListedEvening) {
  if listed.ruling is some(ruling) {
    <span class="badge first-day">{words.first_date(listed.date, ruling)}</span>
  } else {
    <span class="badge">"Not decided yet"</span>
  }
}

view PlanDialog(on.close) {
  var draft = Draft<EveningDetails>.blank()

  fn plan(date: Date, evening: EveningDetails) {
    await Server.evenings.plan(date, evening)
    router.push("/evenings/{date}/plan")
  }

  <dialog.Dialog aria-label="Plan an evening" on.close={on.close()}>
    <h2>"Plan an evening"</h2>
    <form edits={edit @draft} key={1} on.submit={await plan(form)}>
      <Field label="Date of the evening" name="date" type="date" required/>
      <EveningFields evening={edit @draft}/>
      <DialogFooter submit="Plan it" on.cancel={on.close()}/>
    </form>
  </dialog.Dialog>
}

pub view EveningFields(edit evening: Draft<EveningDetails>) {
  <div>
    <label>
      "Month that may begin"
      <select value={edit @evening.month} required>
        <option value="">"Choose a month"</option>
        for month in Month.all { <option value={month}>{month.title}</option> }
      </select>
    </label>
  </div>
  <Field label="Hijri year" value={edit @evening.year} inputmode="numeric" required/>
  <Field
    label="Minutes allowed to report after viewing"
    value={edit @evening.grace_minutes}
    inputmode="numeric"
    required
  />
}

// Making a report, as an observer or on behalf of one who has phoned in.
import editing { Draft }
import icons { Icon }
import locale
import time { TimeOfDay }
import widgets/dialog
import widgets/toasts
import ../../share/direction { isolated }
import ../../src/board { Board, SiteLine }
import ../../src/records { Aid, Finding, SiteId }
import ../../src/reports
import ./layout { DialogFooter, Field }
import ./report_lists { aid_name }

pub view ReportForm(board: Board, site: SiteLine) {
  var draft = Draft<Finding>.blank()

  <form
    edits={edit @draft}
    key={site.id}
    on.submit={
      await Server.reports.submit(board.date, site.id, form)
      toasts.show("Your report has reached the committee.", kind: :success)
    }
  >
    <p>"For the evening of " <strong>{locale.date(board.date, :full)}</strong></p>
    <FindingFields finding={edit @draft} question="What did you see?" clear_from={site.clear_from}/>
    <footer><button class="primary">"Send report"</button></footer>
  </form>
}

pub view RelayDialog(board: Board, on.close) {
  var draft = Draft<Finding>.blank()
  var site_id: SiteId? = none
  live clear_from = board.sites.first_where(site => site.id == @site_id)?.clear_from

  <dialog.Dialog aria-label="Enter a phoned-in report" on.close={on.close()}>
    <h2>"Enter a phoned-in report"</h2>
    <p>"It's for the evening of {locale.date(board.date, :full)}."</p>
    <form
      edits={edit @draft}
      key={1}
      on.submit={
        await Server.reports.relay(board.date, form)
        on.close()
      }
    >
      <div>
        <label>
          "Site"
          <select name="site_id" value={edit @site_id} required>
            <option value="">"Choose a site"</option>
            for site in board.sites {
              <option value="{site.id}" disabled={site.status is some(:to_come)}>
                {isolated(site.name)}
              </option>
            }
          </select>
        </label>
      </div>
      <Field label="Witness's name" name="witness" dir="auto" required autocomplete="off"/>
      <FindingFields finding={edit @draft} question="What did they see?" clear_from={@clear_from}/>
      <p class="muted">"If it's a sighting, another member will have to review it."</p>
      <DialogFooter submit="Save report" on.cancel={on.close()}/>
    </form>
  </dialog.Dialog>
}

view FindingFields(edit finding: Draft<Finding>, question: Str, clear_from: TimeOfDay?) {
  <fieldset class="choices" name="finding">
    <legend>{question}</legend>
    <label class="choice tone-sighting">
      <input
        type="radio"
        name="finding"
        value="seen"
        aria-label="The crescent"
        checked={edit @finding}
      />
      <Choice icon={icons.moon} title="The crescent" hint="The committee will review it."/>
    </label>
    <label class="choice tone-clear">
      <input
        type="radio"
        name="finding"
        value="clear"
        aria-label="Clear sky, no crescent"
        checked={edit @finding}
      />
      <Choice
        icon={icons.sparkles}
        title="Clear sky, no crescent"
        hint="The western horizon stayed clear. A clear sky can be reported {clear_when(clear_from)}."
      />
    </label>
    <label class="choice tone-cloud">
      <input
        type="radio"
        name="finding"
        value="cloud"
        aria-label="Hidden by cloud"
        checked={edit @finding}
      />
      <Choice icon={icons.cloud} title="Hidden by cloud" hint="Or by haze or dust, even in part."/>
    </label>
  </fieldset>
  if @finding.seen.is_on() {
    <div class="pair">
      <Field
        label="Time first seen, at the site"
        type="time"
        value={edit @finding.seen.at}
        required
      />
      <div>
        <label>
          "Seen with"
          <select value={edit @finding.seen.aid} required>
            <option value="">"Choose one"</option>
            for aid in Aid.all { <option value={aid}>{aid_name(aid)}</option> }
          </select>
        </label>
      </div>
    </div>
  }
  <div>
    <label>
      "Notes"
      <textarea
        name="note"
        rows="2"
        dir="auto"
        placeholder={note_prompt(@finding.seen.is_on())}
      ></textarea>
    </label>
  </div>
}

// The time is none until a site has been chosen, and once it's too late to report.
fn clear_when(clear_from: TimeOfDay?) -> Text {
  from = clear_from else return "only in a site's last ten minutes, or afterward"
  "from {locale.time(from)} site time"
}

table note_prompt(is_sighting: Bool) -> Str {
  true  => "How high it was, which way its horns pointed, and who else saw it"
  false => "What the horizon was like, and how many were looking"
}

view Choice(icon: icons.Drawing, title: Str, hint: Str) {
  <span><strong>{title}</strong><small class="muted">{hint}</small></span>
  <Icon name={icon}/>
}

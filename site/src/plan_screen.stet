// Where the committee enters each site's viewing times for an evening.
import calls
import editing { Draft }
import locale
import router
import time { Date }
import widgets/dialog
import widgets/toasts
import ../../src/evenings { EveningDetails }
import ../../src/viewings { Plan, PlannedSite, SiteTimes }
import ./evenings_screen { EveningFields }
import ./layout { Layout }
import ./typed_text { Isolated }
import ./words

view PlanScreen(date: Date) at "/evenings/{date}/plan" in Layout {
  live plan = await Server.viewings.plan(date)

  <title>"Plan for {words.month(@plan.evening)}"</title>
  <header>
    <hgroup>
      <h1>"Plan for {words.month(@plan.evening)}"</h1>
      <p>"The evening of {locale.date(date, :full)}"</p>
    </hgroup>
    <a class="button" href="/evenings/{date}">"Go to the board"</a>
  </header>
  <div class="columns">
    <section class="wide">
      <h2>"Viewing times"</h2>
      if @plan.sites.is_empty() {
        <p class="empty"><a href="/sites">"Add the committee's sites first."</a></p>
      } else {
        <TimesForm date={date} plan={@plan}/>
      }
    </section>
    <section>
      <h2>"The evening"</h2>
      if @plan.is_decided {
        <p class="alert">"The decision has been published, so this plan can't be changed."</p>
      } else {
        <EveningForm date={date} evening={@plan.evening} may_delete={@plan.may_delete}/>
      }
    </section>
  </div>
}

view TimesForm(date: Date, plan: Plan) {
  var draft = Draft.of(plan.schedule)

  <form
    edits={edit @draft}
    key={date}
    on.submit={
      await Server.viewings.save(date, form)
      toasts.show("The viewing times have been saved.", kind: :success)
    }
  >
    <p class="muted">
      "Enter them by each site's own clock, usually from sunset to moonset. Leave them blank for a site that isn't observing."
    </p>
    <ul class="list times">
      for i, row in @draft.rows {
        site = plan.sites.first_where(it => it.id == row.site_id.value()) else continue
        saved = plan.schedule.rows.first_where(it => it.site_id == site.id) else continue
        <TimesRow site={site} saved={saved} times={edit @draft.rows[i]}/>
      }
    </ul>
    if not plan.is_decided {
      <footer><button class="primary">"Save times"</button></footer>
    }
  </form>
}

view TimesRow(site: PlannedSite, saved: SiteTimes, edit times: Draft<SiteTimes>) {
  // A site may report while its times are being edited. What was typed would then stop the whole
  // form.
  task put_back_fixed_times {
    restart on site.is_fixed

    if site.is_fixed { @times.set(saved) }
  }

  <li>
    <div>
      <strong><Isolated text={site.name}/></strong>
      <small>
        {words.zone(site.zone)}
        if site.is_fixed {
          " · Its times are fixed"
        } else if not site.has_observers {
          " · No observer is posted here"
        }
      </small>
    </div>
    <div>
      <input
        type="time"
        disabled={site.is_fixed}
        aria-label="{site.name} begins"
        value={edit @times.starts}
      />
    </div>
    <span class="muted">"to"</span>
    <div>
      <input
        type="time"
        disabled={site.is_fixed}
        aria-label="{site.name} ends"
        value={edit @times.ends}
      />
    </div>
    // Only a silent site's times can be changed, and anyone can see them.
    if site.has_begun and not site.is_fixed {
      <p class="alert warning">
        <Isolated text={site.name}/>
        " has begun. If you change its times, observers and visitors could tell that it hasn't reported."
      </p>
    }
  </li>
}

view EveningForm(date: Date, evening: EveningDetails, may_delete: Bool) {
  live deletion = calls.deciding_on(evening)
  var draft = Draft.of(evening)

  fn delete() {
    question = "Delete this evening and its viewing times?"
    if await dialog.confirm(question, accept: "Delete", is_destructive: true) {
      await Server.evenings.delete(date, @deletion.seen)
      router.push("/evenings")
    }
  }

  <form
    edits={edit @draft}
    key={date}
    on.submit={
      await Server.evenings.update(date, form)
      toasts.show("The evening has been saved.", kind: :success)
    }
  >
    <EveningFields evening={edit @draft}/>
    <footer>
      if may_delete {
        <button type="button" class="ghost danger" on.click={await delete()}>
          "Delete evening"
        </button>
      }
      <button>"Save evening"</button>
    </footer>
  </form>
}

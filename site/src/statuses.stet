// How a site's status is shown. Each has its own words and icon, so none depends on color alone.
import icons { Icon }
import ../../share/site_status { Status }
import ../../src/board { SiteLine }

pub table status_name(status: Status) -> Str {
  :accepted     => "Sighting accepted"
  :sighting     => "Sighting claimed"
  :not_accepted => "Sighting not accepted"
  :clear        => "Clear, not seen"
  :cloud        => "Cloud"
  :overdue      => "Overdue"
  :watching     => "Watching"
  :to_come      => "Sun not set"
}

table meaning(status: Status) -> Str {
  :accepted     => "By the committee"
  :sighting     => "A witness reported it"
  :not_accepted => "By the committee"
  :clear        => "Looked, and no crescent"
  :cloud        => "Couldn't tell either way"
  :overdue      => "Silent past its time"
  :watching     => "No report yet"
  :to_come      => "Too early to look"
}

fn icon_for(status: Status) -> icons.Drawing {
  match status {
    :accepted => icons.badge_check
    :sighting => icons.moon
    :not_accepted => icons.circle_slash
    :clear => icons.sparkles
    :cloud => icons.cloud
    :overdue => icons.clock_alert
    :watching => icons.binoculars
    :to_come => icons.sun
  }
}

// A status of none is sealed.
pub view StatusBadge(status: Status?) {
  if status is some(known) {
    <span class="badge toned tone-{known.name}">
      <Icon name={icon_for(known)}/>{status_name(known)}
    </span>
  } else {
    <span class="badge toned tone-sealed"><Icon name={icons.lock}/>"Sealed"</span>
  }
}

pub view Tally(sites: List<SiteLine>, has_verdicts: Bool = true) {
  <dl class="tally">
    for status in Status.all.reversed() key status {
      if not has_verdicts and status is :accepted | :not_accepted { continue }
      count = sites.count(site => site.status == status)
      <div class="tone-{status.name}" class.none={count == 0}>
        <dt><Icon name={icon_for(status)}/>{status_name(status)}</dt>
        <dd class="count">"{count}"</dd>
        <dd class="muted">{meaning(status)}</dd>
      </div>
    }
  </dl>
}

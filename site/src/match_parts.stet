// How a match's details are shown, on every screen that's about one.
import icons { Icon }
import locale
import ../../src/matches { Details, Stage }

pub view BackLink(to: Href, label: Str) {
  <a class="back-link" href={to}><Icon name={icons.chevron_left}/>{label}</a>
}

pub view MatchFacts(details: Details) {
  <p class="facts">
    <span>{details.terms.sport.label}</span>
    <span><Icon name={icons.timer}/>{details.terms.stretch()}</span>
    <span><Icon name={icons.move_horizontal}/>"Within {details.terms.tolerance} s"</span>
    if details.due is some(day) {
      <span><Icon name={icons.calendar}/>"Due {locale.date(day, :month_and_day)}"</span>
    }
  </p>
}

pub view Briefing(details: Details) {
  if not details.briefing.is_blank() { <p class="briefing">{details.briefing}</p> }
}

pub view StageBadge(stage: Stage) {
  match stage {
    :draft => <span class="badge warning">"Draft"</span>
    :open => <span class="badge success">"Open"</span>
    :closed => <span class="badge">"Closed"</span>
  }
}

// This goes by the reader's calendar.
pub fn is_past_due(details: Details, at: Moment) -> Bool {
  details.due is some(due) and locale.local_date(at) is some(day) and day > due
}

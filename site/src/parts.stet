// Small views of the things that several screens show.
import icons { Icon }
import locale
import time { Date }
import ../../share/days
import ../../share/kinds { Kind, Need }
import ../../share/phone_numbers
import ../../share/site_details { Priority }
import ../../src/forecasts { Forecast }
import ../../src/phones { Contact }
import ../../src/rosters { Meeting }

table icon_of(kind: Kind) -> icons.Drawing {
  :excavator  => icons.shovel
  :loader     => icons.forklift
  :bulldozer  => icons.tractor
  :grader     => icons.construction
  :dump_truck => icons.truck
  :boom_truck => icons.utility_pole
  :mixer      => icons.cylinder
  :chainsaw   => icons.axe
  :water_pump => icons.droplets
  :generator  => icons.plug_zap
  :foreman    => icons.clipboard_list
  :operator   => icons.user_cog
  :driver     => icons.ship_wheel
  :lineman    => icons.cable
  :carpenter  => icons.hammer
  :mason      => icons.brick_wall
  :plumber    => icons.wrench
  :welder     => icons.flame
  :laborer    => icons.hard_hat
}

pub view KindIcon(kind: Kind) { <Icon name={icon_of(kind)}/> }

pub view PriorityBadge(priority: Priority) {
  <span class="badge" class.danger={priority is :urgent} class.primary={priority is :high}>
    {priority.label}
  </span>
}

pub view NeedList(needs: [Need]) {
  <ul class="needs">
    for need in needs {
      <li><KindIcon kind={need.kind}/>{need.kind.counted(need.count)}</li>
    }
  </ul>
}

pub view WorkProgress(accepted: Int, total: Int) {
  <span class="kind work-progress">
    <progress aria-label="Crew-days accepted" value={accepted} max={total}></progress>
    "{accepted} of {total}"
  </span>
}

pub fn when_it_ends(forecast: Forecast) -> Text {
  match forecast {
    :last_crew(date) => "Last crew {days.name(date)}"
    :gap(count) => "{count.with_noun("crew-day has", "crew-days have")} no crew yet"
  }
}

pub fn when_it_starts(first_day: Date) -> Text { "Starts {days.name(first_day)}" }

pub view StartBadge(first_day: Date) {
  <span class="badge warning starts">{when_it_starts(first_day)}</span>
}

// It's in words, so that it shows on paper too.
pub view ChangeMark(was: Meeting) {
  <p class="change"><strong class="badge">"Changed"</strong>" {what_it_was(was)}"</p>
}

pub fn what_it_was(was: Meeting) -> Text { "Was {locale.time(was.time)} at {was.place}" }

pub view ContactLine(contact: Contact) {
  {contact.name}
  if contact.phone is some(phone) {
    " "
    if dialing(phone) is some(link) {
      <a class="phone" href={link}>{phone}</a>
    } else {
      <span class="phone">{phone}</span>
    }
  }
}

// A plus sign has to be written in the address itself, or it would be escaped.
fn dialing(phone: Str) -> Href? {
  number = try phone_numbers.dialed(phone)
  link: Href = if number.strip_prefix("+") is some(digits) {
    "tel:+{digits}"
  } else {
    "tel:{number}"
  }

  link
}

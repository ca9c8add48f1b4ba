// Words that several screens use.
import locale
import time
import ../../share/contact { Contact }

pub fn first_name(name: Str) -> Text { name.trim().cut(' ').0 }

pub fn identify(person: Contact) -> Text {
  if person.email is some(email) { "{person.name} ({email})" } else { person.name }
}

// As in "Friday, Mar 5".
pub fn day_name(day: time.Date) -> Text {
  "{locale.date(day, :weekday)}, {locale.date(day, :month_and_day)}"
}

pub fn distance(steps: Int?) -> Text {
  count = steps else return "No chain"
  if count == 1 { "Already acquainted" } else { "{count} steps apart" }
}

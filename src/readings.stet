// What a phrase can mean, whatever the year. phrase.stet finds a phrase's readings, and
// findings.stet finds their days in a year.
import ./counts { Count }
import ./feasts { Occasion }
import ./plain_dates { PlainDate }

// One meaning of a phrase: an occasion itself, the day that's counted from it, or a plain date.
pub type Reading =
  | named(Occasion)
  | counted(Count, Occasion)
  | plain(PlainDate)
  | plain_on_sunday(PlainDate)  // The book says that it was a Sunday. Its line is named as `plain`.

pub fn Reading.name(self) -> Text {
  match self {
    :named(occasion) => occasion.name()
    :counted(count, start) => "{count.name()} {start.name()}"
    :plain(date) | :plain_on_sunday(date) => date.name()
  }
}

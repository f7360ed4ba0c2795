// Finds the folders that come due after the day of the survey.
import time { Date }
import ./survey { Survey }
import ./tree { Id }

pub data Event { date: Date, folder: Id }

// Each folder that comes due on a later day, sooner than the folder above it, in order of date.
pub fn upcoming(survey: Survey, day: Date) -> List<Event> {
  events = survey.tree.ids().filter_map(id => {
    date = try survey.kept[id].term.due_date()
    if date > day and survey.is_outermost_due_folder(id, date) {
      Event { date, folder: id }
    } else {
      none
    }
  })

  events.sorted_by(event => event.date)
}

// How many of these events fall in the months after `day`. The first day that has any always
// counts, so that the calendar says what's next however far off that is.
pub fn count_within(events: [Event], day: Date, months: Int) -> Size {
  horizon = day.plus_months(months) else return events.size
  events.count(event => event.date <= horizon or event.date == events[0].date)
}

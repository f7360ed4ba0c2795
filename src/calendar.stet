// Finds the folders that come due after the day of the survey.
import time { Date }
import ./survey { Survey, nothing_kept_is_due, would_lose }
import ./tree { Id }

pub data Event { date: Date, folder: Id }

// Each folder that comes due on a later day, sooner than the folder above it, in order of date.
pub fn upcoming(survey: Survey, day: Date) -> List<Event> {
  // Each date is the first on which all of its folder is due.
  claim every event in result {
    event.folder < survey.own.size
      and day < event.date
      and survey.is_outermost_due_folder(event.folder, event.date)
      and every other: Date { survey.is_due(event.folder, other) == (event.date <= other) }
  }

  // No such folder is left out.
  claim every folder in 0..survey.own.size {
    if survey.kept[folder].term.due_date() is some(date)
        and day < date
        and survey.is_outermost_due_folder(folder, date) {
      result.has(Event { date, folder })
    }
  }

  claim every at in 1..result.size { result[at - 1].date <= result[at].date }

  var events = List<Event>()
  for id in 0..survey.own.size {
    // No folder so far is left out. The prover finds this only by a long search.
    invariant every folder in 0..id {
      if survey.kept[folder].term.due_date() is some(date)
          and day < date
          and survey.is_outermost_due_folder(folder, date) {
        events.has(Event { date, folder })
      }
    }

    date = survey.kept[id].term.due_date() else continue
    if date > day and survey.is_outermost_due_folder(id, date) {
      events.push(Event { date, folder: id })
    }
  }

  events.sorted_by(event => event.date)
}

// Disposing of a folder on its date in the calendar, or later, loses nothing that must still be
// kept.
pub proof fn no_date_is_early(
  survey: Survey,
  day: Date,
  disposal: Date,
  trail: [Id],
  descent: [Id],
) {
  require would_lose(survey, disposal, trail, descent)
  claim every event in upcoming(survey, day) {
    if event.folder == descent[0] { disposal < event.date }
  }

  nothing_kept_is_due(survey, disposal, trail, descent)
}

// How many of these events fall in the months after `day`. The first day that has any always
// counts, so that the calendar says what's next however far off that is.
pub fn count_within(events: [Event], day: Date, months: Int) -> Size {
  horizon = day.plus_months(months) else return events.size
  events.count(event => event.date <= horizon or event.date == events[0].date)
}

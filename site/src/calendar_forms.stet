// The working week and the holidays, on the workshop's screen.
import editing { Draft }
import widgets/toasts
import ../../src/calendar { Week, Weekday }
import ../../src/working_days { ListedHoliday }
import ./layout { Field }
import ./words

pub view WeekForm(week: Week) {
  var draft = Draft.of(week)

  <form
    edits={edit @draft}
    key={1}
    on.submit={
      await Server.working_days.set_week(form)
      toasts.show("The board's dates now follow this week.", kind: :success)
    }
  >
    <fieldset class="week">
      <legend class="sr-only">"Working days"</legend>
      for weekday in Weekday.all {
        <label>
          <input type="checkbox" value={weekday} checked={edit @draft}/> {weekday_title(weekday)}
        </label>
      }
    </fieldset>
    <div><button>"Save the week"</button></div>
  </form>
}

fn weekday_title(weekday: Weekday) -> Text {
  "{weekday.name[..1].upper_ascii()}{weekday.name[1..]}"
}

pub view Holidays(holidays: [ListedHoliday]) {
  if holidays.is_empty() {
    <p class="muted">"None is planned. Dates skip any that you add."</p>
  }
  <ul class="list holidays">
    for holiday in holidays {
      <li>
        <div>
          <strong>{holiday.reason}</strong>
          <small>{words.full_days(holiday.first, holiday.last)}</small>
        </div>
        <button
          aria-label="Remove {holiday.reason}"
          on.click={await Server.working_days.remove_holiday(holiday.id)}
        >
          "Remove"
        </button>
      </li>
    }
  </ul>
  <form
    class="wide-form"
    on.submit={
      await Server.working_days.add_holiday(form)
      form.reset()
    }
  >
    <div class="pair">
      <Field label="Holiday" name="reason" placeholder="Nowruz" required/>
      <Field label="First day" name="first" type="date" required/>
      <Field label="Last day, if later" name="last" type="date"/>
    </div>
    <div><button>"Add holiday"</button></div>
  </form>
}

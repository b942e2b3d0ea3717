// The hours that the caretaker has for repairs, which limit every visit.
import widgets/combobox
import ../../share/half_days { Part, half_day_minutes, length_text, weekday_names }
import ../../src/hours { Shift, UsualDay }
import ../../src/rows { WorkingMinutes }
import ./fortnight { Day, Days, Fortnight }
import ./layout { Shell }

view HoursScreen() at "/hours" in Shell {
  live schedule = await Server.hours.schedule()

  <title>"Hours"</title>
  <hgroup>
    <h1>"Hours"</h1>
    <p>
      "How long you have for repairs each morning ({Part.morning.span}) and afternoon ({Part.afternoon.span}). Leave out your time on the road."
    </p>
  </hgroup>
  <section>
    <h2>"Your usual week"</h2>
    <Days>
      for day in @schedule.usual_week key day.weekday { <UsualHours day={day}/> }
    </Days>
  </section>
  <section>
    <h2>"The next two weeks"</h2>
    <Fortnight shown={@schedule.shifts.map(shift => shift.half_day)}>
      view cell(half_day) {
        if @schedule.shifts.first_where(it => it.half_day == half_day) is some(shift) {
          <ShiftHours shift={shift}/>
        }
      }
    </Fortnight>
  </section>
  <section>
    <h2>"Where the buildings are"</h2>
    <TimeZonePicker saved={@schedule.time_zone}/>
  </section>
}

view UsualHours(day: UsualDay) {
  name = weekday_names[day.weekday - 1]

  <Day name={name}>
    for part in Part.all {
      saved = if part is :morning { day.morning } else { day.afternoon }
      saving = Server.hours.set_usual.pending.last_where(
        call => call.args.weekday == day.weekday and call.args.part == part
      )
      <HoursSelect
        part={part}
        label="Every {name} {part.name}"
        minutes={saving?.args.minutes else saved}
        on.choose={Server.hours.set_usual(day.weekday, part, value)}
      />
    }
  </Day>
}

view ShiftHours(shift: Shift) {
  <HoursSelect
    part={shift.half_day.part()}
    label={shift.half_day.label()}
    minutes={Server.hours.set.pending_for(shift.half_day)?.minutes else shift.minutes}
    is_unusual={not shift.is_usual}
    is_locked={shift.has_begun}
    on.choose={Server.hours.set(shift.half_day, value)}
  />
}

// Pass the last choice while it's being saved, so that an arrow key goes on from there.
view HoursSelect(
  part: Part,
  label: Str,
  minutes: Int,
  is_unusual: Bool = false,
  is_locked: Bool = false,
  on.choose: WorkingMinutes,
) {
  <label class.off={minutes == 0} class.unusual={is_unusual}>
    <small>{part.title}</small>
    <select
      aria-label={label}
      disabled={is_locked}
      value={minutes}
      on.change={on.choose(WorkingMinutes.of(value) else return)}
    >
      for choice in 0..=half_day_minutes if choice % 30 == 0 or choice == minutes {
        <option value={choice}>
          if choice == 0 { "Off" } else { {length_text(choice)} }
        </option>
      }
    </select>
  </label>
}

view TimeZonePicker(saved: Str) {
  var search = ""
  live found = Server.hours.time_zones(@search)

  <p>"Mornings and afternoons follow the clocks in " <strong>{saved}</strong> "."</p>
  <div class="short-form">
    <combobox.Combobox
      aria-label="Time zone"
      placeholder="Find another time zone"
      text={@search}
      options={@found else []}
      on.input={@search = value}
      on.pick={
        await Server.hours.set_time_zone(value)
        @search = ""
      }
    >
      view row(name) { {name} }
    </combobox.Combobox>
  </div>
}

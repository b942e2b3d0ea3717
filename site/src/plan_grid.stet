// A heat map of how much work a visit would finish, by building and half day.
import icons { Icon }
import ../../share/half_days { HalfDay, length_text, weekday_name }
import ../../src/diary { Entry }
import ../../src/proposals { Board, Offer }
import ./plan_screen { Slot, slot_of }

pub view PlanGrid(board: Board, booked: List<Entry>, compared: List<Slot>, on.toggle: Slot) {
  <div class="card scroller">
    <table aria-label="Work that one visit would finish">
      <Headings half_days={board.half_days}/>
      <tbody>
        for building in board.buildings {
          <tr>
            <th scope="row">{building.details.name}</th>
            for half_day in board.half_days key half_day.label() {
              slot = Slot { building_id: building.id, half_day }
              visit: read Entry? = booked.first_where(entry => entry.half_day == half_day)
              is_here = visit?.building_id == building.id
              <td class.morning={not half_day.is_afternoon} class.booked={is_here}>
                if board.offers.first_where(it => slot_of(it) == slot) is some(offer) {
                  <OfferButton
                    offer={offer}
                    building={building.details.name}
                    aria-pressed={compared.has(slot)}
                    on.click={on.toggle(slot)}
                  />
                } else if is_here {
                  <a class="cell" href="/visits" aria-label="Booked" data-tip="You're booked here">
                    <Icon name={icons.check}/>
                  </a>
                } else if visit is some(elsewhere) {
                  <span class="cell away" data-tip="You're at {elsewhere.building.name}">
                    <span class="sr-only">"Elsewhere"</span>
                  </span>
                } else {
                  <span class="cell nothing">"–"</span>
                }
              </td>
            }
          </tr>
        }
      </tbody>
    </table>
    <div class="row muted legend">
      <span><span class="swatch hours-4"></span>"Over 3 hours"</span>
      <span><span class="swatch booked"></span>"Booked here"</span>
      <span><span class="swatch away"></span>"Booked elsewhere"</span>
      <span><Icon name={icons.siren}/>" Adds urgent work"</span>
    </div>
  </div>
}

view Headings(half_days: List<HalfDay>) {
  <thead>
    <tr>
      <td class="corner" rowspan="2"></td>
      for date in Set.of(half_days.map(it => it.date)) key "{date}" {
        <th scope="col" colspan={half_days.count(it => it.date == date)}>
          "{weekday_name(date).first_bytes(3)} {date.day}"
        </th>
      }
    </tr>
    <tr>
      for half_day in half_days key half_day.label() {
        <th scope="col" class="part" class.morning={not half_day.is_afternoon}>
          if half_day.is_afternoon { "pm" } else { "am" }
        </th>
      }
    </tr>
  </thead>
}

view OfferButton(offer: Offer, building: Str, ...button) {
  urgent: Text = if offer.urgent_jobs > 0 { " ({offer.urgent_jobs} urgent)" } else { "" }
  work =
    "{offer.proposal.stops.size.with_noun("job", "jobs")}{urgent}, {length_text(offer.minutes)}"
  <button
    class="plain cell hours-{offer.minutes.ceil_div(60)}"
    aria-label="{building}, {offer.proposal.half_day.label()}: {work}"
    data-tip={work}
    ...
  >
    <span class="figures">"{offer.minutes / 60}:{(offer.minutes % 60).zero_pad(2)}"</span>
    if offer.urgent_jobs > 0 {
      <span class="urgent-mark"><Icon name={icons.siren}/></span>
    }
  </button>
}

// Where the caretaker compares the visits that they could make.
import ../../share/half_days { HalfDay }
import ../../src/diary
import ../../src/jobs
import ../../src/proposals { Offer }
import ./layout { Shell }
import ./offer_card { OfferCard }
import ./plan_grid { PlanGrid }
import ./reminders { Reminders }
import ./urgent_jobs { UrgentJobs }

pub data Slot { building_id: Text, half_day: HalfDay }

pub fn slot_of(offer: Offer) -> Slot {
  Slot { building_id: offer.proposal.building_id, half_day: offer.proposal.half_day }
}

view PlanScreen() at "/plan" in Shell {
  live board = await Server.proposals.board()
  live open_jobs = await Server.jobs.list(false)
  live entries = await Server.diary.entries()

  // An emptied visit is still in the diary, but holds nothing.
  live booked = @entries.filter(entry => entry.stops.any(stop => stop.takes_time))

  // This is none until the caretaker makes a choice of their own. If all that they picked has been
  // booked or withdrawn, the best are shown again.
  var picked: List<Slot>? = none
  live still_picked = (@picked else []).filter(slot => @board.offers.any(it => slot_of(it) == slot))
  live is_own_choice = @picked is some(slots) and (slots.is_empty() or not @still_picked.is_empty())
  live compared = if @is_own_choice { @still_picked } else { shortlist(@board.offers) }
  live shown = @board.offers.filter(offer => @compared.has(slot_of(offer)))

  fn toggle(slot: Slot) {
    var slots = @compared.filter(other => other != slot)
    if not @compared.has(slot) { slots.push(slot) }
    @picked = slots
  }

  fn open(slot: Slot) {
    @picked = [slot]
    Window.focus("proposals")
    Window.scroll_into_view("proposals")
  }

  <title>"Plan"</title>
  <hgroup>
    <h1>"Plan a visit"</h1>
    <p>"The hours of work that one visit would finish. Pick half days to compare their lists."</p>
  </hgroup>
  if not @board.urgent.is_empty() {
    <UrgentJobs
      listed={@board.urgent}
      open_jobs={@open_jobs}
      booked={@booked}
      on.open={open(value)}
    />
  }
  <Reminders
    entries={@entries}
    open_jobs={@open_jobs}
    has_buildings={not @board.buildings.is_empty()}
  />
  if not @board.buildings.is_empty() {
    <PlanGrid board={@board} booked={@booked} compared={@compared} on.toggle={toggle(value)}/>
  }
  if @board.offers.is_empty() {
    <p class="empty">
      "There's no visit to propose. That takes a job with a length, and a way in while you're working."
    </p>
  } else {
    <header>
      <h2>
        if @is_own_choice { "Your comparison" } else { "The best visits" }
      </h2>
      if @is_own_choice {
        <button class="ghost" on.click={@picked = none}>"Show the best again"</button>
      }
    </header>
    <div class="cards" id="proposals" role="group" aria-label="Proposals" tabindex="-1">
      for offer in @shown key "{offer.proposal.building_id} {offer.proposal.half_day.label()}" {
        building =
          @board.buildings.first_where(it => it.id == offer.proposal.building_id) else continue
        <OfferCard
          offer={offer}
          building={building.details.name}
          open_jobs={@open_jobs}
          is_top_up={@booked.any(entry => entry.half_day == offer.proposal.half_day)}
          is_best={offer == @board.offers.first()}
          is_most_work={offer.proposal == @board.most_work}
        />
      }
    </div>
  }
}

const shortlist_size = 3

// Each building's best visit is preferred to any building's second best, which mostly repeats its
// jobs.
fn shortlist(best_first: [Offer]) -> List<Slot> {
  var firsts = List<Slot>(), others = List<Slot>()
  for slot in best_first.map(slot_of) {
    if firsts.any(it => it.building_id == slot.building_id) {
      others.push(slot)
    } else {
      firsts.push(slot)
    }
  }

  slots = firsts + others
  slots[..min(slots.size, shortlist_size)]
}

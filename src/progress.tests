import server/scenarios
import ./drawn_steps { Event, bring_about, homes_of, ids_of, planned }
import ./helpers { morning, signed_in }
import ./jobs
import ./main { play }
import ./scenes { estate }

test "no call breaks a rule, and the diary has each booked job once" (events: [Event; 24])
    with scenarios {
  set_time_limit(5m)
  play(() => {
    var real = estate()
    ids = ids_of(real)
    homes = homes_of(real)
    helpers.book(real.kit, real.alder, morning(2))
    for event in events {
      bring_about(real, ids, homes, event)
      if event is :pass(_) { real.kit = signed_in("admin") }  // A session lasts 30 days.
      booked = real.kit.send(Server.jobs.list(false)).filter_map(job => {
        if job.status is :booked(half_day) { some((job.id, half_day)) } else { none }
      })

      expect planned(real).sorted() == booked.sorted()
    }
  })
}

// The page's state, and every change that the organizer can make to it.
import storage
import ./plan { Plan }
import ./roster { Roster }
import ./sample
import ./search
import ./timetable { Timetable }

live saved = storage.slot("warm-up-room", sample.plan())

pub live plan = @saved.value
pub live times = Timetable(@plan)
pub live hardest_hit = @times.hardest_hit()
pub live is_sample = @plan.roster == sample.roster()

pub fn load(roster: Roster) {
  // Sending the list back as it was shouldn't undo the moves that were made by hand.
  if roster == @plan.roster { return }
  @saved.set(search.rematch(@plan.with_roster(roster)))
}

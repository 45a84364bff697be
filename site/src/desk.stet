// The page's state, and every change that the organizer can make to it.
import ./sample
import ./timetable { Timetable }

pub var plan = sample.plan()
pub live times = Timetable(@plan)

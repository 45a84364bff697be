import ./plan { Plan, PlatformCount, Room }
import ./roster { Roster }
import ./start_list

pub fn roster_of(text: Str) -> Roster {
  :read(lifters) = start_list.parse(text) else panic("the list is valid")
  lifters
}

pub fn plan_of(text: Str, platforms: PlatformCount) -> Plan {
  Plan(roster_of(text), Room { platforms })
}

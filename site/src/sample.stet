import ./plan { Plan, Room }
import ./roster { Roster }
import ./start_list

// A made-up session, which the page shows until the organizer pastes her own.
pub const text = """
  Mateo Silva, Rosa Delgado, 78, 100
  Jonas Weber, Ingrid Holm, 82, 108
  Kofi Mensah, Dele Adeyemi, 85, 105
  Liam Doyle, Pat Brennan, 88, 115
  Arjun Rao, Mei Tanaka, 90, 112
  Tomás Vega, Rosa Delgado, 92, 122
  Erik Lund, Ingrid Holm, 95, 118
  Sam Okafor, Dele Adeyemi, 97, 128
  Hugo Marín, Rosa Delgado, 100, 125
  Ren Sato, Mei Tanaka, 102, 130
  Conor Walsh, Pat Brennan, 105, 127
  Nils Berg, Ingrid Holm, 108, 140
  Yusuf Bello, Dele Adeyemi, 112, 136
  Diego Ruiz, Rosa Delgado, 120, 150
  """

// This is what the search finds, written out so that the page opens at once.
pub fn plan() -> Plan {
  Plan(roster(), Room {}).with_platforms([1, 0, 3, 2, 3, 0, 2, 0, 3, 0, 1, 2, 3, 2])
}

pub fn roster() -> Roster {
  :read(lifters) = start_list.parse(text) else panic("the sample is a valid list")
  lifters
}

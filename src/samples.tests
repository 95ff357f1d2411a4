// Stores that several modules' tests use.
import ./defrosts { Times, Timetable }
import ./plant { Plant }
import ./store { Store }

pub const market_json: [u8] = embed "../examples/market.json"

pub fn market() -> Store { store.read(market_json) catch e { panic("{e.message}") } }

// The market with only its first few cases, which is quicker to simulate.
pub fn small_market(case_count: Size) -> Store {
  whole = market()
  Store { ..whole, cases: copy whole.cases[..case_count] }
}

pub fn plant_of(store: Store) -> Plant { Plant.of(store) catch e { panic("{e.message}") } }

// Every case starts its first defrost at midnight.
pub fn all_together(store: Store) -> Timetable {
  store.cases.map(case => Times.evenly_spaced(case.defrosts))
}

// Stores that several modules' tests use.
import ./store { Store }

pub const market_json: [u8] = embed "../examples/market.json"

pub fn market() -> Store { store.read(market_json) catch e { panic("{e.message}") } }

// Sample values for the tests of the calculations, which need no server.
import ./mix { Kg, Lot }

// Those tests begin at minute 0.
pub fn minute(n: Int) -> Moment { Moment.epoch() + 1m * n }

// `expires` is the minute in which it goes cold.
pub fn lot(kg: Kg, expires: Int, load_id: Int = 1) -> Lot {
  Lot { load_id, kg, expires_at: minute(expires) }
}

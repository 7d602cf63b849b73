// The asphalt plant, from which a load's size and a plan have each truck set out.
import error
import settings
import server/config
import ./mix { AirCelsius, MixCelsius }
import ./sizing { Departure }
import ./travel { Place }

pub data Plant { place: Place }

pub fn Plant.from_settings() -> Plant {
  lat = settings.float("PLANT_LAT", min: -90.0, max: 90.0)
    else fail config.invalid("PLANT_LAT", "it isn't set")
  lon = settings.float("PLANT_LON", min: -180.0, max: 180.0)
    else fail config.invalid("PLANT_LON", "it isn't set")
  Plant { place: Place { lat, lon } }
}

// A truck that leaves with a fresh load at the time that's wanted, or else now.
pub fn departure_at(wanted: Moment?, mix_c: MixCelsius, air_c: AirCelsius) -> Departure {
  now = Clock.now()
  leaves_at = wanted else now
  if not (now <= leaves_at <= now + 7 * 24h) {
    fail error.with_field(error.bad_request("It has to be in the next 7 days."), "leaves_at")
  }

  Departure {
    plant: settings.Given<Plant>.get().place,
    leaves_at,
    fresh_expires_at: leaves_at + mix.life(mix_c, air_c),
  }
}

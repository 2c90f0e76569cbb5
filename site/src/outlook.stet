// Keeps the forecast up to date with the register.
import ./forecast { Forecast }
import ./store

pub live latest = Forecast(store.register, store.confidence)

// How far each precaution cuts the reserve, by its risk's id.
pub live cuts = Map.of(
  store.register.risks.filter(risk => not risk.precaution.is_blank()),
  risk => (risk.id, forecast.reserve_cut(store.register, store.confidence, @latest.reserve, risk)),
)

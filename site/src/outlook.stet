// Keeps the forecast up to date with the register.
import ./forecast { Forecast }
import ./store

pub live latest = Forecast(store.register, store.confidence)

// What the person has entered, which is kept in this browser.
import storage
import ./example { example }
import ./odds { Chance }

const usual_confidence: Chance = 900

live saved = storage.slot("register", example)
live saved_confidence = storage.slot<Chance>("confidence", usual_confidence)

pub live register = @saved.value
pub live confidence = @saved_confidence.value

pub fn set_confidence(chosen: Chance) { @saved_confidence.set(chosen) }

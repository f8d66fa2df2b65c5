// Reads the text that's saved in the browser, which could be anything.
import json
import ./progress { Progress }

pub fn read(text: Str) -> Progress? { json.try_decode<Progress>(text) }

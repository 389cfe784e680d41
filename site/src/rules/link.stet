// A whole case, written so that it fits after the # of an address.
import codec
import json
import ./scenario { Scenario }

pub fn write(case: Scenario) -> Text { codec.base64_url(json.encode(case)) }

// Returns none for text that has been cut short, or whose case breaks a limit.
pub fn parse(text: Str) -> Scenario? {
  bytes = try codec.from_base64(text)
  json.try_decode<Scenario>(try bytes.utf8())
}

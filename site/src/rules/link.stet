// A whole case, written so that it fits after the # of an address.
import codec
import json
import ./scenario { Scenario }

pub fn write(case: Scenario) -> Text { codec.base64_url(json.encode(case)) }

// Returns none for text that has been cut short, or whose case breaks a limit.
pub fn parse(text: Str) -> Scenario? {
  bytes = try codec.from_base64(text)
  json.try_decode<Scenario>(try bytes.utf8())
}

test "a link gives back its case, unless it has been cut short" (case: Scenario) {
  text = write(case)
  expect parse(text) == case
  expect parse(text.first_bytes(text.size - 4)) is none
}

test "a case that the page couldn't have made is refused" {
  expect parse(codec.base64_url(`{"title":"","total":1.00}`)) is not none
  expect parse(codec.base64_url(`{"title":"","total":-1.00}`)) is none
  expect parse(codec.base64_url(`{"title":"","script":[` + `"pay",`.repeat(150) + `"pay"]}`))
    is none
}

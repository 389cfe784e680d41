import ../fixtures/scripts { a3, lose, r1 }

test "a link gives back its case, unless it has been cut short" (case: Scenario) {
  text = write(case)
  expect parse(text) == case
  expect parse(text.first_bytes(text.size - 4)) is none
}

test "a case that the page couldn't have made is refused" {
  expect parse(codec.base64_url(`{"title":"","total":1.00}`)) is not none
  expect parse(codec.base64_url(`{"title":"","total":-1.00}`)) is none
  expect parse(codec.base64_url(`{"title":"","script":[` + `"pay",`.repeat(150) + `"pay"]}`))
    is none
}

test "a link keeps its form, for a click's request and for a refund's" {
  text = codec.base64_url(
    `{"title":"Old","total":49.00,"behavior":{"keys":"no_key","on_timeout":"retry","on_news":"last_wins","on_extra":"nothing"},"script":["pay",{"shop_timeout":{"click":1,"attempt":3}},{"lose":{"kind":"request","tag":{"click":0,"attempt":1}}}]}`
  )
  case = Scenario { title: "Old", script: [:pay, :shop_timeout(a3), lose(:request, r1)] }
  expect parse(text) == case and write(case) == text
}

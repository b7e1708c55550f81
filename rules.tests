test "a stem is the title's words, cut to the limit" {
  expect Rules.new(60).stem("Café Opening Hours") == "cafe-opening-hours"
  expect Rules.new(13).stem("Café Opening Hours") == "cafe-opening"
  expect Rules.new(3, transliterations: [("щ", "shch")]).stem("Щ") == "shc"
  expect Rules.new(60).stem("?!") fails :empty_title
}

test "a character with no transliteration refuses the title, even beyond the limit" {
  expect Rules.new(4).stem("News Ж") fails :no_transliteration('ж')
}

test "a word is reserved however it's written" {
  rules = Rules.new(60, reserved: ["Admin", "Sign In", "café", "管理"])
  expect rules.is_reserved(each("admin", "sign-in", "cafe"))
  expect not rules.is_reserved(each("admins", "sign", "admin-2"))
}

test "the table can't be used to reach a reserved word" {
  rules = Rules.new(60, reserved: ["WWW"], transliterations: [("w", "v"), ("ш", "w")])
  expect rules.stem("шшш") == "www" and rules.is_reserved("www")
}

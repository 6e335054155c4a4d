test "a place is named by its road and town" {
  expect read_reply(
    `{"place_id":7,"address":{"road":"Rue Haute","town":"Sault","country":"France"}}`
  ) == :place("Rue Haute, Sault")
  expect read_reply(`{"address":{"city":"York","village":"Naburn","road":"Moor Lane"}}`)
    == :place("Moor Lane, Naburn")
}

test "the town is the first of village, town, city, hamlet and municipality that has a name" {
  kinds: List<Text> = ["village", "town", "city", "hamlet", "municipality"]
  var fields: List<Text> = [`"road":"Road"`], named = List<Text>()
  for kind in kinds {
    // Each is missing, blank, or named after its kind.
    name: Text? = each(none, some(" "), some(kind))
    if name is some(given) { fields.insert(0, "\"{kind}\":\"{given}\"") }
    if name == kind { named.push(kind) }
  }

  expected = if named.first() is some(town) { "Road, {town}" } else { "Road" }
  expect read_reply("\{\"address\":\{{fields.join(",")}\}\}") == :place(expected)
}

test "either of them will do, or else the server's own name for the place" {
  expect read_reply(`{"display_name":"D974, France","address":{"road":"D974"}}`) == :place("D974")
  expect read_reply(`{"address":{"road":" ","hamlet":"Å"}}`) == :place("Å")
  expect read_reply(`{"display_name":"Lapland","address":{"state":"Lapland"}}`) == :place("Lapland")
  expect read_reply(`{"display_name":"Lapland"}`) == :place("Lapland")
}

test "the server may know of nothing there" {
  expect read_reply(`{"error":"Unable to geocode"}`) == :unresolved(:no_place)
}

test "any other reply isn't an answer" {
  body = each(
    "",
    "<html>",
    `{}`,
    `[]`,
    `{"display_name":""}`,
    `{"address":{"road":7}}`,
    `{"address":{"road":"Moor La`,
    `{"error":"Database is starting"}`,
    `{"error":"Database is starting","display_name":"Lapland"}`,
    `{"error":{"code":500,"message":"Database is starting"}}`,
  )
  expect read_reply(body) is none
}

test "a place is named by its road and town" {
  expect read_reply(
    `{"place_id":7,"address":{"road":"Rue Haute","town":"Sault","country":"France"}}`
  ) == :place("Rue Haute, Sault")
  expect read_reply(`{"address":{"city":"York","village":"Naburn","road":"Moor Lane"}}`)
    == :place("Moor Lane, Naburn")
}

test "the rest of a full reply is ignored" {
  body = """
    \{"place_id":100149,"licence":"Data © OpenStreetMap contributors, ODbL 1.0.","osm_type":"way",
    "osm_id":280940520,"lat":"-34.440723","lon":"-58.705162","category":"highway","type":"motorway",
    "place_rank":26,"importance":9.99999999995449e-06,"addresstype":"road","name":null,
    "display_name":"Autopista Pedro Eugenio Aramburu, El Triángulo, Buenos Aires, Argentina",
    "address":\{"road":"Autopista Pedro Eugenio Aramburu","village":"El Tri\\u00e1ngulo",
    "state":"Buenos Aires","ISO3166-2-lvl4":"AR-B","country":"Argentina","country_code":"ar"\},
    "boundingbox":["-34.44159","-34.4370994","-58.7086067","-58.7044712"]\}
    """
  expect read_reply(body) == :place("Autopista Pedro Eugenio Aramburu, El Triángulo")
}

test "the town is the first of village, town, city, hamlet and municipality that has a name" {
  kinds: List<Text> = ["village", "town", "city", "hamlet", "municipality"]
  var fields: List<Text> = [`"road":"Road"`], named = List<Text>()
  for kind in kinds {
    // Each is missing, blank, or named after its kind.
    name: Text? = each(none, some(" "), some(kind))
    if name is some(given) { fields.insert(0, "\"{kind}\":\"{given}\"") }
    if name == kind { named.push(kind) }
  }

  expected = if named.first() is some(town) { "Road, {town}" } else { "Road" }
  expect read_reply("\{\"address\":\{{fields.join(",")}\}\}") == :place(expected)
}

test "either of them will do, or else the server's own name for the place" {
  expect read_reply(`{"display_name":"D974, France","address":{"road":"D974"}}`) == :place("D974")
  expect read_reply(`{"address":{"road":" ","hamlet":"Å"}}`) == :place("Å")
  expect read_reply(`{"display_name":"Lapland","address":{"state":"Lapland"}}`) == :place("Lapland")
  expect read_reply(`{"display_name":"Lapland"}`) == :place("Lapland")
}

test "the server may know of nothing there" {
  expect read_reply(`{"error":"Unable to geocode"}`) == :unresolved(:no_place)
}

test "any other reply isn't an answer" {
  body = each(
    "",
    "<html>",
    `{}`,
    `[]`,
    `{"display_name":""}`,
    `{"address":{"road":7}}`,
    `{"address":{"road":"Moor La`,
    `{"error":"Database is starting"}`,
    `{"error":"Database is starting","display_name":"Lapland"}`,
    `{"error":{"code":500,"message":"Database is starting"}}`,
  )
  expect read_reply(body) is none
}

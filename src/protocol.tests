// Any string of UTF-16 code units can be written in JSON, whether or not its surrogates pair up.
table Unit  | number: Int | written: Str {
  letter    | 0x75        | "u"
  backslash | 0x5c        | `\\`
  quote     | 0x22        | `\"`
  slash     | 0x2f        | "/"
  accent    | 0xe9        | `\u00e9`
  high      | 0xd83d      | `\uD83D`
  low       | 0xdce9      | `\udce9`
}

fn text_of(units: [Unit]) -> Text {
  var text = ""
  for at, unit in units {
    match unit {
      :high => text.add(if units.get(at + 1) == :low { "\u{1f4e9}" } else { "\u{fffd}" })
      :low => if units.get(at - 1) != :high { text.add("\u{fffd}") }
      else => text.push_char(Char(u8(unit.number)))
    }
  }

  text
}

test "whatever a caller found in a page or a Location is read" (units: List<Unit>) {
  found = "\"{units.map(unit => unit.written).join("")}\""
  line = `{"type":"page","request":1,"status":200,"html":` + "{found},\"location\":{found}}"
  expect decode(line)
    == :page(Response { request: 1, status: 200, location: text_of(units), html: text_of(units) })
}

test "half a pair excuses nothing else in a page" {
  rest: List<u8> = each(
    concat([[0xe9], `"}`]),
    concat([[0xed, 0xb3, 0xa9], `"}`]),
    concat([`",}`]),
    concat([`"/* note */}`]),
    concat([`","location":NaN}`]),
    concat([`","html":""}`]),
    concat([`","htm":""}`]),
  )
  line = concat([`{"type":"page","request":1,"status":200,"html":"`, each("", `\udce9`), rest])
  expect decode(line) fails json.Error { .. }
}

// Two names that differ would be read as one.
test "half a pair is refused in what the caller chose itself" {
  line = each(
    `{"type":"audit","audit":"\udce9","home":"https://uni.edu/"}`,
    `{"type":"audit","audit":"art","home":"https://uni.edu/\udce9"}`,
    `{"type":"cancel","audit":"\udce9"}`,
  )
  expect decode(line) fails json.Error { .. }
}

// Finds a mistyped key in some JSON. The library's strict readers do too, but they also refuse a
// null for an empty list and 5.0 for 5, which a file may have.
import json

// A key of `text` that `example` doesn't have at that spot. Each item of a list is compared with
// the first in the example's. It fails if `text` isn't JSON.
pub fn first_unknown(text: Str, example: Str) -> Text? {
  written = json.parse_with(text, json.Options { allow_duplicates: true, keep_deeper_raw: true })
  unknown_under(written.root(), json.parse(example).root())
}

// The parser stops at 100 levels.
fn unknown_under(written: json.Node, known: json.Node) -> Text? {
  match written.value() {
    :object(members) => for member in members {
      inner = known.get(member.name) else return member.name
      if unknown_under(member.value, inner) is some(key) { return key }
    }
    :list(items) => for item in items {
      if unknown_under(item, known.item(0)) is some(key) { return key }
    }
    else => {}
  }

  none
}

expect first_unknown(`{"a":[{"b":1},{"b":null}]}`, `{"a":[{"b":0}],"c":0}`) is none
expect first_unknown(`{"a":[{"b":1},{"c":1}]}`, `{"a":[{"b":0}],"c":0}`) == "c"

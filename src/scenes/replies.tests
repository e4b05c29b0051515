// Turns replies into short text, for a scene to compare.
import server/scenarios { Reply }

// Returns a line for each row of a page, with the values of these fields.
pub fn columns(page: Reply, fields: [Str]) -> List<Text> {
  List.filled_by(page.int_at("items.size"), at => {
    fields.map(field => page.json_at("items.{at}.{field}").replace(`"`, "")).join(" ")
  })
}

pub fn conflict_of(reply: Reply) -> Text {
  if reply.status() == 409 { reply.text_at("code") } else { "{reply.status()}" }
}

// Returns what a resize, a write-off or a cancellation reports: any fields of its own that are
// named, each figure before and after, and the change in value.
pub fn effect_of(reply: Reply, own_fields: [Str] = []) -> Text {
  figures = ["total_gap", "disagreeing_counts", "stock.pieces", "stock.value"].map(field => {
    "{reply.json_at("before.{field}")} to {reply.json_at("after.{field}")}"
  })

  fields = own_fields.map(field => reply.json_at(field))
  (fields + figures + [reply.json_at("value_change")]).join(", ")
}

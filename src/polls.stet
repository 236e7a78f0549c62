// Answers the requests that change nothing.
import ./layout { Layout }

pub fn stretches(site: Layout) -> Text {
  listing(
    site.stretches()
      .map(stretch => "stretch={site.stretch_name(stretch)} meters={site.node(stretch).meters}")
  )
}

fn listing(rows: [Text]) -> Text {
  var reply = "OK {rows.size}"
  for row in rows { reply.add("\n{row}") }
  reply
}

type Columns = Int where 10 <= it <= 60

test "a pane takes just the rows that it's measured to" (texts: List<Text>, columns: Columns) {
  lines = texts.first_items(4).flat_map(text => {
    run = Run { text: "✗ {text.first_bytes(100)} is missing" }
    [paragraph(run, columns), :label(run), :labels([run, run], 21)]
  })

  // The border takes a column on each side.
  var session = ui.Session.new((columns + 2, 600))
  screen = session.render((edit provider) => with ui.View = edit provider {
    show("Checks", inside => {
      expect inside == columns
      copy lines
    })

    ui.label("below")
  })

  expect screen.text().lines().find("below") == height(lines)
}

fn markers_in(chart: Html) -> Int { chart.text().count("url(#hatch)") }

test "the outlier's bar is drawn in two pieces, around one marker" {
  expect markers_in(bar_chart(0)) == 0 and markers_in(bar_chart(2)) == 1
  expect bar_chart(2).text().count("#3b78b5") == downloads.size + 1
}

test "both nights and the spike are cut out of the line" {
  expect markers_in(line_chart(0)) == 0 and markers_in(line_chart(2)) == 3
}

expect markers_in(picture()) == 4

fn labels_in(chart: Html) -> Text {
  chart.text()
    .split_text("</text>")
    .list()
    .filter_map(piece => piece.cut_last('>').1)
    .filter(text => text != "")
    .join(", ")
}

test "the outlier is labeled, and so is the data below its break" {
  expect labels_in(bar_chart(2)) == "0, 10, 20, 30, 40, 940, Mon, Tue, Wed, Thu, Fri, Sat"
}

// The y axis shows 50 too, but only 21 pixels below 610.
test "each day is labeled at a round time" {
  expect labels_in(line_chart(2)) == "0, 10, 20, 30, 40, 610, Mon 12:00, Tue 12:00, Wed 12:00"
}

fn markers_in(chart: Html) -> Int { chart.text().count("url(#hatch)") }

test "the outlier's bar is drawn in two pieces, around one marker" {
  expect markers_in(bar_chart(0)) == 0 and markers_in(bar_chart(2)) == 1
  expect bar_chart(2).text().count("#3b78b5") == downloads.size + 1
}

test "both nights and the spike are cut out of the line" {
  expect markers_in(line_chart(0)) == 0 and markers_in(line_chart(2)) == 3
}

expect markers_in(picture()) == 4

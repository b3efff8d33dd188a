import ../rules/countries { borders }

test "two countries touch on the map just when they're neighbors" {
  for a in Country.all {
    for b in Country.all.filter(other => other != a) {
      touches =
        cells(a).any(p => cells(b).any(q => (p.0 - q.0).abs() <= 20 and (p.1 - q.1).abs() <= 18))
      expect touches == borders(a, b)
    }
  }
}

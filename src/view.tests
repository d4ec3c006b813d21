import ./desk { Desk }

test "a screen of any size can be drawn" (columns: u8, rows: u8) {
  var at = Desk.new(size: (Int(columns), Int(rows)))
  _ = at.frame()
}

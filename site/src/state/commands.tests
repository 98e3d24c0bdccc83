test "German and French keyboards keep their shortcuts and their digits" {
  expect label_key(KeyEvent { key: "/", code: "Digit7", shift: true }) is none
  expect label_key(KeyEvent { key: "§", code: "Digit3", shift: true }) == "3"
  expect label_key(KeyEvent { key: "2", code: "Digit2", shift: true }) == "2"
  expect label_key(KeyEvent { key: "é", code: "Digit2" }) is none
}

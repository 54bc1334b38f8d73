// Whatever a PhoneNumber allows between its digits.
type Filler = nothing | space | hyphen | opening | closing

table Filler.text(self) -> Str {
  :nothing => ""
  :space   => " "
  :hyphen  => "-"
  :opening => "("
  :closing => ")"
}

test "spaces, hyphens and brackets don't change what's dialed" (fillers: [Filler; 14]) {
  number = each("+639175550102", "09175550102")
  var written = ""
  for i in 0..number.size { written.add("{fillers[i].text()}{number[i..i + 1]}") }
  expect "{dialing(written)}" == Text("tel:") + number
}

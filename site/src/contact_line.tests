// Whatever a PhoneNumber allows between its digits.
type Filler = nothing | space | hyphen | opening | closing

table Filler.text(self) -> Str {
  :nothing => ""
  :space   => " "
  :hyphen  => "-"
  :opening => "("
  :closing => ")"
}

// Spaces, hyphens and brackets change neither whether there's a link nor what it dials.
test "a link dials just what's shown, and only one Philippine number has one" (
  fillers: [Filler; 25],
) {
  for prefix in ["0", "+63", "", "+", "00", "63", "+630", "+64", "+36", "0+", "++63", "0063"] {
    for first in 1..=9 {
      for size in 0..=21 {
        number = prefix + "{first}17555010109185550102"[..size]
        var written = ""
        for i in 0..number.size { written.add("{fillers[i].text()}{number[i..i + 1]}") }
        link: Href? = dialing(written)
        is_one = prefix is "0" | "+63" and size is 9 | 10
        expect link.map(it => "{it}") == if is_one { some(Text("tel:") + number) } else { none }
      }
    }
  }
}

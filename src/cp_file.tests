import ./format { parse }
import ./helpers { error_of, ring_of }

const square = "1 0 0 1 0\n1 1 0 1 1\n1 1 1 0 1\n1 0 1 0 0\n"

test "2 is a mountain and 3 is a valley" {
  sites = parse("{square}2 0.5 0.5 1 0.5\n3 0.5 0.5 0.5 1", :cp).sites
  expect sites.size == 1 and sites[0].lines == [5, 6]
  expect sites[0].vertex.wedges == ring_of("M90 V270")
}

test "spacing and blank lines are ignored but counted, however lines end" {
  end = each("\n", "\r\n", "\r")
  text = "\u{feff}\n \t\n\t3  -1.4E-14\t.5 5e-1 +0.5 \n{square}".replace("\n", end)
  sites = parse(text, :cp).sites
  expect sites.size == 1 and sites[0].at == point(0.5, 0.5) and sites[0].lines == [3]
}

test "a guide makes no vertex, and may have no length or be anywhere" {
  guide = "{each("0", "4")} {each("0 1 1 0", "0 0 1 1", "0.2 0.2 0.2 0.2", "-1e300 0 0.3 0.6")}"
  expect parse("{guide}\n{square}3 0 0 1 1", :cp).sites.is_empty()

  sites = parse("{square}3 0 0 0.5 0.5\n{guide}\n3 0.5 0.5 1 1", :cp).sites
  expect sites.map(site => site.lines) == [[5, 7]]
}

test "any other line is named" {
  shape = each("2", "2 0 0 1", "2 0 0 1 1 1", "2 0,0 1,1", "2 0 0 1 1 # fold", "# fold", "4 0 0 1")
  expect error_of("{square}\n{shape}", :cp) == "line 6: expected a type and four numbers"

  digit = each("5", "-1", "2.0", "02", "M")
  expect error_of("{digit} 0 0 1 1", :cp)
    == "line 1: expected a type from 0 to 4, but got '{digit}'"
}

test "each coordinate has to be a number, even a guide's" {
  word = each("x", "NaN", "Infinity", "1e999", "0,5", "1e")
  var words: List<Str> = [each("1", "2", "4"), "0", "0", "1", "1"]
  words[each(1..5)] = word
  expect error_of(words.join(" "), :cp) == "line 1: expected a number, but got '{word}'"
}

test "a crease that can't be drawn is named" {
  expect error_of("{square}3 0 0 2 2", :cp) == "line 5: the crease goes outside the sheet"
  expect error_of("{square}3 1 1 1 1", :cp) == "line 5: the crease's ends are too close together"
  expect error_of("3 0 0 1 1\n{square}2 1 1 0 0", :cp)
    == "line 6: the crease overlaps the opposite fold on line 1"
}

test "every mistake in the boundary speaks of the outline" {
  expect error_of(each("", "2 0 0 1 1", square.replace("\n1", "\n4")[10..]), :cp)
    == "the pattern has no outline"
  expect error_of("1 0 0 1 1", :cp) == "the outline doesn't enclose a sheet"
  expect error_of("1 0 0 0 0", :cp) == "in the outline, a sheet must be at least 0.01 across"
  expect error_of("{square}1 0 0 2e6 0", :cp)
    == "in the outline, a corner's coordinates must be from -1000000 to 1000000"
  expect error_of("4 0 0 1 1\n{square}1 0 0 1 1", :cp)
    == "line 6: this piece of boundary isn't on the outline of one convex sheet"

  // Neither a crease nor a guide closes a gap.
  expect error_of("{each("2", "4")}{square[1..]}", :cp)
    == "line 2: the outline has a gap beside this piece of boundary"
}

test "a damaged file is read or refused, without a panic" (position: u8, replacement: Text) {
  text = "{square}3 0 0 1 1\n2 0.5 0.5 1 0\n4 0 0.25 1 0.75\n"
  at = Int(position) % text.size
  _ = error_of("{text[..at]}{replacement}{text[at + 1..]}", :cp)
}

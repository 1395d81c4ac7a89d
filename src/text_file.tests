import ./format { parse }
import ./helpers { error_of, ring_of }

const square = "sheet 0,0 1,0 1,1 0,1"

test "comments, blank lines and spacing are ignored, and the sheet may come last" {
  sites = parse("\u{feff}# A fold\r\n\r\n  valley\t-0,.5  5e-1,+0.5# half\r\n{square}").sites
  expect sites.size == 1 and sites[0].at == point(0.5, 0.5) and sites[0].lines == [3]
  expect sites[0].vertex.wedges == ring_of("V360")
}

test "a comment ends at a carriage return, and doesn't hide the creases after it" {
  expect parse("{square} # a square\rvalley 0,0 0.5,0.5\r").sites.size == 1
}

table LineEnd | text: Str {
  lf          | "\n"
  cr_lf       | "\r\n"
  cr          | "\r"
}

data Row { has_crease: Bool, has_comment: Bool, end: LineEnd }

test "every crease is read, with its line's number, however each line ends" (rows: List<Row>) {
  var text = "{square}\n", expected = List<List<Int>>()
  for at, row in rows {
    x = F64(at + 1) / F64(rows.size + 1)
    text.add(if row.has_crease { "valley {x},0 {x},0.5" } else { " " })
    text.add("{if row.has_comment { "# valley 0,0 1,1" } else { "" }}{row.end.text}")
    if row.has_crease { expected.push([at + 2]) }
  }

  expect parse(text).sites.map(site => site.lines) == expected
}

test "a pattern has exactly one valid sheet" {
  expect error_of(each("", "mountain 0,0 1,1"), :text) == "the pattern has no sheet"
  expect error_of("{square}\n{square}", :text) == "line 2: there's already a sheet"
  expect error_of("\nsheet 0,0 1,1", :text) == "line 2: a sheet needs at least three corners"
}

test "a line that can't be read is named" {
  expect error_of("fold 0,0 1,1", :text)
    == "line 1: expected sheet, mountain or valley, but got 'fold'"
  expect error_of(each("valley", "valley 0,0", "valley 0,0 1,1 1,0"), :text)
    == "line 1: a crease needs exactly two points"

  word = each("1", "1,", ",1", "1,2,3", "nan,0", "0,inf", "1e999,0", "½,0")
  expect error_of("valley 0,0 {word}", :text)
    == "line 1: expected a point such as 0.5,1 but got '{word}'"
}

test "a crease that can't be drawn is named" {
  expect error_of("{square}\nvalley 0,0 2,2", :text) == "line 2: the crease goes outside the sheet"
  expect error_of("sheet 0,0 1,0 0,0.001\nvalley 0,0.0005 1.005,0", :text)
    == "line 2: the crease goes outside the sheet"
  expect error_of("{square}\nvalley 1,1 1,1", :text)
    == "line 2: the crease's ends are too close together"
  expect error_of("{square}\nvalley 0,0 1,1\nmountain 1,1 0,0", :text)
    == "line 3: the crease overlaps the opposite fold on line 2"

  row = List.filled_by(4, at => "\nvalley 0.{500_000 + 9 * at},0.5 0.{3 * at},1")
  expect error_of(square + row.join(""), :text)
    == "line 2: the crease's end is among others that are too strung out to be one vertex"
}

test "damaged text is read or refused, without a panic" (position: u8, replacement: Text) {
  text = "{square}\nvalley 0,0 1,1\nmountain 0.5,0.5 1,0\nmountain 0,0.25 1,0.75\n"
  at = Int(position) % text.size
  _ = error_of("{text[..at]}{replacement}{text[at + 1..]}", :text)
}

import ./crimp { crimp_all }
import ./helpers { near_ties, passes_in_some_order, ring_of }

fn flaw_of(text: Str, tolerance: Tolerance = 0.01) -> Flaw? {
  (Vertex.of(ring_of(text)) else panic("the wedges fill one turn")).flaw(tolerance)
}

test "a vertex's wedges fill exactly one turn" {
  expect Vertex.of(ring_of(each("", "M180 M179.9", "M180 V0 M0 M180", "M400 M-40"))) is none
}

test "wedges that make too many turns to add up aren't a vertex either" {
  expect Vertex.of(List.filled(26_000_000, Wedge { fold: :valley, width: 360 })) is none
}

test "well-known vertices pass" {
  expect flaw_of("V180 V180") is none                // a straight fold
  expect flaw_of("M90 M90 M90 V90") is none          // a map fold
  expect flaw_of("M60 V120 M120 M60") is none        // Miura's fold
  expect flaw_of("M45 V45 M90 M45 V45 M90") is none  // a waterbomb base
}

test "each condition has its own reason" {
  expect flaw_of("M360") == :odd_count(1)
  expect flaw_of("M120 M120 V120") == :odd_count(3)
  expect flaw_of("M90 M270") == :alternate_angles(90)
  expect flaw_of("M100 M80 M100 V80") == :alternate_angles(200)
  expect flaw_of("M180 V180") == :fold_counts(1, 1)
  expect flaw_of("V90 V90 V90 V90") == :fold_counts(0, 4)
  expect flaw_of("M100 M30 M80 V150") == :stuck(ring_of("M100 M30 M80 V150"))
}

test "alternate angles may miss 180 by the tolerance, and no more" {
  expect flaw_of(each("M180.01 M179.99", "M179.99 M180.01")) is none
  expect flaw_of("M180.010000001 M179.989999999") == :alternate_angles(180.010000001)
  expect flaw_of("M179.989999999 M180.010000001") == :alternate_angles(179.989999999)
  expect flaw_of("M181 M179", tolerance: 1) is none
}

test "a vertex passes if the narrowest wedges lead to a dead end, and another order doesn't" {
  text = "M67.496 M45 M22.501 V44.999 V45.004 M44.993 M45 V45.007"
  expect crimp_all(ring_of(text), 0.01).size == 4
  expect flaw_of(text) is none
}

test "where wedges differ by about the tolerance, a vertex passes just if some order does" {
  var stuck = 0, rescued = 0
  for ring in near_ties(1, count: 5000) {
    expected = passes_in_some_order(ring, 0.01)
    vertex = Vertex.of(ring) else panic("the wedges fill one turn")
    expect (vertex.flaw(0.01) is none) == expected
    stuck += Int(not expected)
    rescued += Int(expected and crimp_all(ring, 0.01).size > 2)
  }

  expect stuck > 100 and rescued > 10
}

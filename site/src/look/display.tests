import ../rules/helpers { joined_by, made_of }

test "choosing a run of arrivals lights each of them and the stem up to the first, and no more" {
  clump = joined_by(made_of([(:hair, 20)]), [20, 1, 3, 1, 20])
  var shown = Exhibit(:shelf(:earlier(0)), clump, Body.wound(clump, Vec2.zero()))
  shown.chosen = Span { start: 40, size: 5 }
  lit = shown.tree.limbs.map(limb => limb.span).filter(span => emphasis(shown, span) > 1)
  expect lit.filter(span => span.size == 1).map(span => span.start).sorted() == [40, 41, 42, 43, 44]
  expect lit.filter(span => span.start == 0).map(span => span.size).sorted() == [41, 44, 45, 65]
}

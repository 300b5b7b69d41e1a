import ./model { Constraint }

pub fn spans_of(constraints: [Constraint]) -> List<Span> {
  constraints.map(each => Span { start: each.start, end: each.end, total: F64(each.total) })
}

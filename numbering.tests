fn numbering_of(taken: Set<Text>) -> Numbering {
  var numbering = Numbering.new(), so_far = Set<Text>()
  for slug in taken {
    so_far.add(slug)
    numbering.record(slug, each => not so_far.has(each))
  }

  numbering
}

test "a run covers the taken numbers at the start of its series, in whatever order they came" {
  taken = Set.of(range_of(2, 150).reversed().filter(n => n != 120).map(n => "news-{n}"))
  numbering = numbering_of(taken)
  expect numbering.runs == Map.of_pairs([("news-2", 8), ("news-10", 90), ("news-100", 20)])
  expect numbering.lowest_free("news", 60, slug => not taken.has(slug)) == "news-120"
}

fn range_of(first: Int, end: Int) -> List<Int> { List.filled_by(end - first, i => first + i) }

test "a slug that only looks numbered takes no number" {
  slug = each("news", "news-0", "news-1", "news-02", "news-2a", "2", "news-99999999999999999999")
  taken = Set.of(["{slug}"])
  expect numbering_of(taken).lowest_free("news", 60, each => not taken.has(each)) == "news-2"
}

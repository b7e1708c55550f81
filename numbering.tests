fn numbering_of(taken: Set<Text>) -> Numbering {
  var numbering = Numbering.new(), so_far = Set<Text>()
  for slug in taken {
    so_far.add(slug)
    numbering.record(slug, each => not so_far.has(each))
  }

  numbering
}

test "runs cover the taken numbers of each series, in whatever order they came" {
  taken = Set.of(range_of(2, 150).reversed().filter(n => n != 120).map(n => "news-{n}"))
  numbering = numbering_of(taken)
  expect numbering.by_first
    == Map.of_pairs([("news-2", 8), ("news-10", 90), ("news-100", 20), ("news-121", 29)])
  expect numbering.by_last == Map.of_pairs([
    (("news", 9), 8),
    (("news", 99), 90),
    (("news", 119), 20),
    (("news", 149), 29),
  ])
  expect numbering.lowest_free("news", 60, slug => not taken.has(slug)) == "news-120"
}

test "filling a gap joins the runs on both sides, without asking about the slugs inside them" {
  gap = each(100, 101, 500, 998, 999)
  var numbering =
    numbering_of(Set.of(range_of(100, 1000).filter(n => n != gap).map(n => "news-{n}")))
  numbering.record("news-{gap}", slug => {
    if slug != "news-{gap - 1}" and slug != "news-{gap + 1}" { panic("it isn't beside the gap") }
    false
  })

  expect numbering.by_first == Map.of_pairs([("news-100", 900)])
  expect numbering.by_last == Map.of_pairs([(("news", 999), 900)])
}

fn range_of(first: Int, end: Int) -> List<Int> { List.filled_by(end - first, i => first + i) }

test "a slug that only looks numbered takes no number" {
  slug = each("news", "news-0", "news-1", "news-02", "news-2a", "2", "news-99999999999999999999")
  taken = Set.of(["{slug}"])
  expect numbering_of(taken).lowest_free("news", 60, each => not taken.has(each)) == "news-2"
}

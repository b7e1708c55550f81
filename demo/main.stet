// A program that uses the package: a publishing site that gives its articles addresses.
import json
import slugs { Registry, Row, Rules }

type ArticleId = Int

fn site_rules() -> Rules {
  Rules.new(max_length: 24, reserved: ["admin", "new", "search"], transliterations: [
    ("ß", "ss"),
    ("ü", "ue"),
    ("&", " and "),
  ])
}

fn publish(edit articles: Registry<ArticleId>, id: ArticleId, title: Str) {
  slug = articles.assign(id, title) catch refusal {
    Console.print("article {id} can't be called \"{title}\": {refusal}")
    return
  }

  Console.print("article {id} is \"{title}\", at /{slug}")
}

fn visit(articles: Registry<ArticleId>, slug: Str) {
  response = match articles.resolve(slug) {
    some(target) if target.is_redirect => "redirect to /{target.current}"
    some(target) => "article {target.owner}"
    none => "not found"
  }

  Console.print("GET /{slug}: {response}")
}

fn main() {
  var articles = Registry<ArticleId>.new(site_rules())
  publish(edit articles, 1, "Café Opening Hours")
  publish(edit articles, 1, "Grüße & Hours")
  publish(edit articles, 2, "Cafe opening hours!")
  publish(edit articles, 3, "Admin")
  publish(edit articles, 4, "東京")
  visit(articles, "cafe-opening-hours")

  // A real site would save this text, and read it when it next starts.
  saved = json.encode(articles.snapshot())
  rows = json.decode<List<Row<ArticleId>>>(saved)
  var restored = Registry<ArticleId>.restore(site_rules(), rows)
  publish(edit restored, 1, "Café Opening Hours")
  for slug in ["cafe-opening-hours", "gruesse-and-hours", "admin"] { visit(restored, slug) }
}

// The site and the history that the tests in this folder share.
import slugs { Change, Registry, Rules }

pub fn site_rules() -> Rules {
  Rules.new(20, reserved: ["admin"], transliterations: [("ü", "ue")])
}

// Returns a site that has assigned these titles to their owners.
pub fn new_site(requests: [(Int, Str)] = []) -> Registry<Int> {
  var pages = Registry<Int>.new(site_rules())
  for (owner, title) in requests { _ = pages.assign(owner, title) }
  pages
}

pub fn change_for(pages: Registry<Int>, owner: Int, title: Str) -> Change<Int> {
  pages.propose(owner, title).change else panic("the slug is already current")
}

// Returns a site that has proposed and applied five requests, and their changes.
pub fn history() -> (Registry<Int>, List<Change<Int>>) {
  var pages = new_site(), changes = List<Change<Int>>()
  for (owner, title) in [(1, "News"), (2, "News"), (2, "Sport"), (3, "Admin"), (2, "News")] {
    change = change_for(pages, owner, title)
    pages.apply(change)
    changes.push(change)
  }

  (pages, changes)
}

// Returns a site that has applied the start of the history.
pub fn site_at(revision: Int) -> Registry<Int> {
  var pages = new_site()
  for change in history().1[..revision] { pages.apply(change) }
  pages
}

# slugs
Turns titles into short, readable, unique identifiers, and remembers them through renames.

// Gives a registry stale, damaged and disordered changes, and compares it with a slow, plain model
// that keeps a list of rows.
import slugs { Change, ChangeError, Fault, Registry, Row, Rules }

type Owner = Int where 0 <= it <= 1

// `defect` is what's wrong with the row by itself, under a limit of 5 with `new` reserved.
table Form | slug: Str | in_place_of: Str? | defect: slugs.Defect? {
  a        | "a"       | none              | none
  a_2      | "a-2"     | none              | none
  second_a | "a-2"     | "a"               | none
  third_a  | "a-3"     | "a"               | none
  second_2 | "a-2-2"   | "a-2"             | none
  b        | "b"       | none              | none
  not_b    | "a-3"     | "b"               | :wrong_stem
  reserved | "new"     | none              | :reserved
  long     | "abcdef"  | none              | :too_long
  upper    | "A"       | none              | :malformed
}

fn Form.change(self, number: Int, owner: Int) -> Change<Int> {
  Change { number, owner, slug: @slug, in_place_of: @in_place_of.map(stem => Text(stem)) }
}

fn rules() -> Rules { Rules.new(5, reserved: ["new"]) }

type Model { revision: Int = 0, rows: List<Row<Int>> = [] }

fn Model.fault_of(self, change: Change<Int>) -> Fault? {
  if @rows.first_where(row => row.slug == change.slug) is some(row) {
    if row.owner != change.owner { return :someone_elses }
    return if row.in_place_of == change.in_place_of { none } else { :other_stem }
  }

  form = Form.all.first_where(form => form.change(change.number, change.owner) == change)
  if form?.defect is some(defect) { return :bad_slug(defect) }
  stem = change.in_place_of else change.slug
  for row in @rows {
    if row.owner == change.owner and (row.slug == stem or row.in_place_of == stem) {
      return :bad_slug(:repeated_stem)
    }
  }

  none
}

fn Model.after(self, changes: [Change<Int>]) -> Model fails ChangeError {
  sorted = changes.sorted_by(change => change.number)
  for change in sorted {
    if changes.any(other => other.number == change.number and other != change) {
      fail ChangeError { number: change.number, fault: :conflicting }
    }
  }

  var next = copy self
  for change in sorted {
    Change { number, owner, slug, in_place_of } = change
    if number <= next.revision {
      if next.rows.any(row => row.slug == slug and row.owner == owner) { continue }
      fail ChangeError { number, fault: :parted }
    }

    next.revision += 1
    if number != next.revision { fail ChangeError { number: next.revision, fault: :missing } }
    if next.fault_of(change) is some(fault) { fail ChangeError { number, fault } }
    if not next.rows.any(row => row.slug == slug) {
      next.rows.push(Row { slug, owner, is_current: true, in_place_of })
    }

    for edit row in next.rows {
      if row.owner == owner { row.is_current = row.slug == slug }
    }
  }

  next
}

fn catch_up_both(edit registry: Registry<Int>, edit model: Model, changes: [Change<Int>]) {
  var expected: ChangeError? = none, actual: ChangeError? = none
  { model = model.after(changes) } catch e { expected = e }
  registry.catch_up(changes) catch e { actual = e }
  expect actual == expected
  expect registry.revision == model.revision and registry.snapshot() == model.rows

  // The rows restore, and the registry's indexes hold nothing that the rows don't.
  restored = Registry<Int>.restore(rules(), model.rows)
  for owner in 0..3 {
    for title in ["a", "a 2", "b"] {
      expect registry.propose(owner, title).slug == restored.propose(owner, title).slug
    }
  }
}

// A change's number is its position in the list, counted on from the revision, plus this.
table Slip    | offset: Int {
  exact       | 0
  also_exact  | 0
  still_exact | 0
  early       | -1
  late        | 1
  stale       | -3
}

type Batch = List<(Owner, Form, Slip)> where it.size <= 3

test "lists of any changes get the model's answer" (batches: [(Batch, Bool); 20]) {
  var registry = Registry<Int>.new(rules()), model = Model {}
  for (batch, is_reversed) in batches {
    var changes = List<Change<Int>>()
    for at, (owner, form, slip) in batch {
      changes.push(form.change(model.revision + 1 + at + slip.offset, owner))
    }

    if is_reversed { changes.reverse() }
    catch_up_both(edit registry, edit model, changes)
  }
}

test "every three changes get the model's answer, however they're split into lists" {
  choices = Form.all[..7].flat_map(form => [(form, 0), (form, 1)])
  first = each(Form.all[..6]).change(1, 0)
  split = each(0..3)
  for (second, second_owner) in choices {
    for (third, third_owner) in choices {
      changes = [first, second.change(2, second_owner), third.change(3, third_owner)]
      var registry = Registry<Int>.new(rules()), model = Model {}
      catch_up_both(edit registry, edit model, changes[..split])
      catch_up_both(edit registry, edit model, changes[split..])
    }
  }
}

// Saves a whole registry with its revision, so that older changes can be thrown away.
part of slugs

// `row_count` is how many rows there were, which shows if one is lost. It can be written as JSON or
// bytes if Owner can.
pub data Checkpoint<Owner: Key + Copy + Owned> {
  revision: Revision,
  row_count: Int,
  rows: List<Row<Owner>>,
}

pub Checkpoint<Owner: Json> is Json
pub Checkpoint<Owner: Bytes<For>> is Bytes

pub data WrongRowCount { expected: Int, found: Int }

pub WrongRowCount is Shown {
  fn text(self) -> Text {
    "the checkpoint was taken with {@expected.with_noun("row", "rows")}, and now has {@found}"
  }
}

pub fn Registry.checkpoint(self) -> Checkpoint<Owner> {
  claim result.revision == @revision and result.row_count == result.rows.size
  claim @is_described_by(result.rows) and are_consistent(result.rows, @rules)

  Checkpoint { revision: @revision, row_count: @issued.size, rows: @snapshot() }
}

// Rebuilds a registry as `restore` does, at the checkpoint's revision.
pub fn Registry.restore_checkpoint(
  take rules: Rules,
  checkpoint: Checkpoint<Owner>,
) -> Registry<Owner> fails WrongRowCount | RestoreError {
  claim if checkpoint.rows.size != checkpoint.row_count {
    fails WrongRowCount { .. }
  } else {
    succeeds == are_consistent(checkpoint.rows, old rules)
  }

  claim if succeeds {
    result.is_described_by(checkpoint.rows)
      and identical(result.rules, old rules)
      and result.revision == checkpoint.revision
  }

  Checkpoint { revision, row_count, rows } = checkpoint
  if rows.size != row_count { fail WrongRowCount { expected: row_count, found: rows.size } }

  var registry = Registry<Owner>.restore(rules, rows)
  registry.revision = revision
  registry
}

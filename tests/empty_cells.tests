// A caller's record may spell a blank as an empty category.
import fixfight { Record, Value }
import ./model { Row }
import ./worlds { Shape, World, numbers_of }

test "rules run on empty cells as the model does on blanks" (shape: Shape, seed: u32, pick: u16) {
  world = World(shape, seed)
  (model, rule_set, rows) = (world.model, world.rule_set(), world.model.rows())
  row = rows[pick % rows.size]
  record = Record(List.filled_by(world.columns.size, field => {
    column = world.columns[field]
    is_empty = row[field] == 0 and column.field.kind is not :numbers(_)
    (column.field.name, if is_empty { Value.category("") } else { column.values[row[field]] })
  }))

  ready = model.ready(model.all_rules(), row)
  expect numbers_of(rule_set.ready(record)) == ready
  for number, rule in world.rules {
    after = model.after(number, row)
    expect rule.fire(record).map(each => row_of(each, world))
      == if after == row { none } else { after }
    replayed = rule_set.replay(record, [rule.name]) catch _ {
      expect not ready.has(number)
      continue
    }

    expect ready.has(number) and row_of(replayed, world) == after
  }
}

fn row_of(take record: Record, world: World) -> Row {
  for _, edit value in record.values {
    if value == :category("") { value = :blank }
  }

  world.row_of(record)
}

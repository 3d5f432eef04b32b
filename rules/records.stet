// The records that an import corrects, and the values in them.
import json

// A number is whole, so give money in cents and dates as day numbers.
pub type Value = blank | category(Text) | number(Int)

Value is Shown {
  fn text(self) -> Text {
    match self {
      :blank => "blank"
      :category(name) => json.quote(name)
      :number(number) => "{number}"
    }
  }
}

// The value of a cell in a category field. An empty cell is blank.
pub fn value_of(text: Str) -> Value {
  if text.is_empty() { :blank } else { :category(text) }
}

// Values by their field's name. A record may hold just some of the fields, and one that it leaves
// out isn't blank: the rules that use it don't apply.
pub data Record { values: Map<Text, Value> }

Record is Shown {
  fn text(self) -> Text {
    @values.map((field, value) => "{field} = {value}").join(", ")
  }
}

pub fn Record.new(take values: List<(Text, Value)>) -> Record {
  Record { values: Map.of_pairs(values) }
}

// Just the fields that hold something else in the earlier record.
internal fn Record.changes_from(self, earlier: Record) -> Record {
  Record { values: @values.filter((field, value) => earlier.values.get(field) != value) }
}

const blank_value = Value.blank

// A field's value as the rules see it, which is blank if a caller gave an empty category.
internal fn Record.get(self, field: Str) -> read Value? {
  value = try @values.get(field)
  if value is :category(name) and name.is_empty() { blank_value } else { value }
}

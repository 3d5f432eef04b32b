// What each field of a record can hold.
import ./records { Value }
import ./rules { Range }

pub type Kind = any_category | categories(Set<Text>) | numbers(Range)

// The declaration covers the values that arrive and the ones that rules assign.
pub data Field { name: Text, kind: Kind, may_be_blank: Bool = true }

// A field that can hold any text.
pub fn Field.category(name: Str) -> Field { Field { name, kind: :any_category } }

// A field that holds one of these categories.
pub fn Field.one_of(name: Str, categories: [Str]) -> Field {
  claim every category: Text {
    result.allows(:category(category)) == (not category.is_empty() and categories.has(category))
  }

  var allowed = Set<Text>()
  for category in categories { allowed.add(category) }
  Field { name, kind: :categories(allowed) }
}

// A field that holds a whole number. Both limits are included.
pub fn Field.number(name: Str, low: Int = Int.min_value(), high: Int = Int.max_value()) -> Field {
  Field { name, kind: :numbers(Range { low, high }) }
}

pub fn Field.never_blank(take self) -> Field { Field { ..self, may_be_blank: false } }

internal fn Field.is_numeric(self) -> Bool { @kind is :numbers(_) }

// No field holds an empty category, since an empty cell is a blank.
pub fn Field.allows(self, value: Value) -> Bool {
  match value {
    :blank => @may_be_blank
    :number(number) => @kind is :numbers(range) and range.has(number)
    :category(name) => not name.is_empty() and match @kind {
      :any_category => true
      :categories(allowed) => allowed.has(name)
      :numbers(_) => false
    }
  }
}

// Whether the field has a backward range, or no value at all that it can hold.
internal fn Field.is_impossible(self) -> Bool {
  match @kind {
    :any_category => false
    :categories(allowed) => not @may_be_blank and allowed.all(name => name.is_empty())
    :numbers(range) => range.low > range.high
  }
}

// Picks enough numbers to stand for every Int, with the proof that they do.
import ../records { Value }
import ../rules { Range }

// A blank, and `count` numbers from each stretch that the ranges and the named numbers mark out, or
// all that it has. They include those nearest to zero, which are around zero or at one of its ends.
internal fn numbers_around(ranges: [Range], named: [Value], count: Size) -> List<Value> {
  require count >= 1

  // Every Int has a stand-in that's in the same ranges, and that equals the same named values.
  claim result.has(:blank)
  claim every number: Int {
    any value in result {
      value is :number(other)
        and ranges.all(range => range.has(other) == range.has(number))
        and named.has(value) == named.has(:number(number))
        and (other == number or not named.has(value))
    }
  }

  // One that's left out has `count` such stand-ins, so each field of its pool can hold another.
  claim every number: Int {
    result.has(:number(number))
      or any first: Int { are_alike_in(result, number, first, count, ranges, named) }
  }

  var marks = named.filter_map(value => if value is :number(number) { number } else { none })
  for range in ranges { marks.extend([range.low, range.high]) }

  prove every range in ranges { marks.has(range.low) and marks.has(range.high) }

  picked = beside(marks, count)
  nearest_first = picked.keys().sorted_by(number => (i128(number).abs(), number < 0))

  values = [Value.blank] + nearest_first.map(number => Value.number(number))
  prove every number: Int {
    if picked.has(number) { values.has(:number(number)) }
  }

  prove every number: Int {
    every first: Int {
      if stand_in_for(number, first, count, picked, marks) {
        are_alike_in(values, number, first, count, ranges, named)
      }
    }
  }

  values
}

// The `count` numbers from `first` up are among the values, and nothing tells them from the number.
spec fn are_alike_in(
  values: [Value],
  number: Int,
  first: Int,
  count: Int,
  ranges: [Range],
  named: [Value],
) -> Bool {
  first + count - 1 <= Int.max_value() and every other: Int {
    if first <= other < first + count {
      values.has(:number(other))
        and ranges.all(range => range.has(other) == range.has(number))
        and named.all(value => if value is :number(mark) { mark != other and mark != number })
    }
  }
}

// The numbers around zero, and each mark with `count` neighbors on either side.
fn beside(marks: [Int], count: Size) -> Set<Int> {
  require count >= 1

  claim every number: Int { has_room_for(number, count, result, marks) }

  var numbers = Set<Int>()
  add_around(edit numbers, 0, count - 1)
  for done, mark in marks {
    // Each mark splits a stretch, and brings enough numbers for both parts.
    invariant every number: Int { has_room_for(number, count, numbers, marks[..done]) }

    spec before = numbers
    add_around(edit numbers, mark, count)
    prove every number: Int { has_room_for(number, count, numbers, marks[..done + 1]) } by {
      room_is_kept(number, count, before, numbers, marks[..done + 1])
    }
  }

  numbers
}

// Adds each Int that's at most `reach` away from the center.
fn add_around(edit numbers: Set<Int>, center: Int, reach: Size) {
  claim is_widened(old numbers, numbers, center, reach)

  for offset in -reach..reach + 1 {
    invariant every number: Int {
      if center - reach <= number < center + offset { numbers.has(number) }
    }

    if center.checked_add(offset) is some(number) { numbers.add(number) }
  }
}

spec fn is_widened(before: Set<Int>, after: Set<Int>, center: Int, reach: Int) -> Bool {
  every number: Int {
    if before.has(number) or center - reach <= number <= center + reach { after.has(number) }
  }
}

// The number was picked itself, or `count` from its stretch were.
spec fn has_room_for(number: Int, count: Int, picked: Set<Int>, marks: [Int]) -> Bool {
  picked.has(number) or any first: Int { stand_in_for(number, first, count, picked, marks) }
}

// The `count` numbers from `first` up were picked, and are in the same stretch as the number.
spec fn stand_in_for(number: Int, first: Int, count: Int, picked: Set<Int>, marks: [Int]) -> Bool {
  last = first + count - 1
  last <= Int.max_value()
    and marks.all(mark => mark < min(number, first) or mark > max(number, last))
    and every other: Int {
      if first <= other <= last { picked.has(other) }
    }
}

// If the last mark comes between a number and its stand-ins, its neighbors on that side take over.
proof fn room_is_kept(number: Int, count: Size, before: Set<Int>, after: Set<Int>, marks: [Int]) {
  require count >= 1, marks.size > 0, Int.min_value() <= number <= Int.max_value()
  require has_room_for(number, count, before, marks[..marks.size - 1])
  require is_widened(before, after, marks[marks.size - 1], count)

  claim has_room_for(number, count, after, marks)

  mark = marks[marks.size - 1]
  prove every first: Int {
    if not after.has(number)
        and stand_in_for(number, first, count, before, marks[..marks.size - 1]) {
      if number > mark {
        stand_in_for(number, max(first, mark + 1), count, after, marks)
      } else {
        stand_in_for(number, min(first, mark - count), count, after, marks)
      }
    }
  }
}

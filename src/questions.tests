import ./display { Reading }
import ./samples { parsed }

// Otherwise there would be no keypad for them, and the questions would run out at once.
test "the questions for any base tell every binary candidate from every decimal one" {
  set_time_limit(120s)
  var classes: List<List<Group>> = [family.whole(each(3, 30))]
  for text in for_any_base {
    calculation = parsed(text)
    classes = classes.flat_map(groups => {
      var by_reading = Map<Reading, List<Group>>()
      for part in groups.flat_map(group => group.split(calculation)) {
        by_reading.get_or_insert(part.reading, []).push(part.group)
      }

      by_reading.values().filter(class => shared_keypad(class) is none)
    })
  }

  expect classes.size == 0
}

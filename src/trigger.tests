import json
import ./messages { Place }

// Returns the visits, counted from 1, at which the game stops.
fn stops(
  golds: [Int],
  take when: Text? = none,
  skip: Size = 0,
  interval: Interval = 1,
) -> List<Int> {
  var trigger = Trigger(Wanted { at: Place { file: "inn.ink", line: 1 }, when, skip, interval })
  var visits = List<Int>()
  for index, gold in golds {
    if trigger.reach(:parsed(json.parse("\{\"gold\":{gold}}"))) is not none {
      visits.push(index + 1)
    }
  }

  visits
}

expect stops([0; 3]) == [1, 2, 3]
expect stops([0; 4], skip: 2) == [3, 4]
expect stops([0; 7], interval: 3) == [3, 6]
expect stops([0; 7], skip: 1, interval: 3) == [4, 7]

// Only visits that meet the condition are hits.
expect stops([9, 0, 9, 0, 9], when: "gold > 5", skip: 1) == [3, 5]

// A broken condition stops at once, whatever the counts say.
expect stops([0; 2], when: "glod > 5", skip: 100) == [1, 2]

// Days in a row, as the log reports them and a row of a weekly timer's file covers them.
import ./day { Day }

// The first and the last of the days, by their positions in the season.
pub data Stretch { first: Size, last: Size }

pub fn stretches(days: [Day], is_wanted: fn(Day) -> Bool) -> List<Stretch> {
  // The stretches have every wanted day, and no other.
  claim every i in 0..days.size { is_wanted(days[i]) == includes(result, i) }

  // They're in order and inside the season, and none touches the next.
  claim every stretch in result { stretch.first <= stretch.last < days.size }
  claim every k in 1..result.size { result[k - 1].last + 1 < result[k].first }

  var found = List<Stretch>()
  for i, day in days {
    invariant every stretch in found { stretch.first <= stretch.last < i }

    if not is_wanted(day) { continue }
    if edit found.last() is some(latest) and latest.last == i - 1 {
      latest.last = i
    } else {
      found.push(Stretch { first: i, last: i })
    }
  }

  found
}

spec fn includes(found: [Stretch], position: Int) -> Bool {
  any stretch in found { stretch.first <= position <= stretch.last }
}

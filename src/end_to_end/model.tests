// A slow model of the README's rules, in exact fractions. It calls none of the program's code.
import time { Date }

type Grams = Int where 0 <= it <= 1_000_000
type Share = Int where 0 <= it <= 50_000  // in thousandths of a percent
type Days = Int where 0 <= it <= 80

pub data Visit { days_skipped: Days, milk: Grams, fat: Share?, protein: Share? }

// What happens to a cow from one calving to the next.
pub data Story {
  visits: List<Visit>,
  days_after_last_visit: Days,
  is_dry_off_recorded: Bool,
  dry_days: Days,
  is_tested_while_dry: Bool,
  typing: Typing,
} where visits.size <= 16

// Drawn numbers are hardly ever all likely, so most stories bring them within the bounds.
pub type Typing = careful | one_slip(u8) | careless

fn as_typed(story: Story) -> Story {
  visits = List.filled_by(story.visits.size, i => {
    visit = story.visits[i]
    match story.typing {
      :careless => visit
      :one_slip(at) if at % story.visits.size == i => visit
      else => Visit {
        ..visit,
        milk: 1000 + visit.milk % 99_001,
        fat: visit.fat.map(share => Share(1000 + share % 14_001)),
        protein: visit.protein.map(share => Share(1000 + share % 14_001)),
      }
    }
  })

  Story { ..story, visits }
}

// Drawn visits have so many blanks that few lactations would be complete, so this fills them in.
pub fn without_blanks(story: Story) -> Story {
  visits = story.visits.map(visit => Visit {
    ..visit,
    fat: visit.fat else 0,
    protein: visit.protein else 0,
  })

  Story { ..story, visits }
}

// Puts the story's first few visits after sound ones on days 60, 120, 180, 240 and 300.
pub fn from_day_300(story: Story) -> Story {
  sound = Visit { days_skipped: 59, milk: 20_000, fat: 4000, protein: 3000 }
  Story { ..story, visits: List.filled(5, sound) + story.visits.first_items(4) }
}

// The days that have a number for one of milk, fat and protein, and their weights, in
// hundred-millionths of a kilogram.
pub data Line { days: List<Int> = [], weights: List<Int> = [] }

// Column 0 is milk, 1 is fat and 2 is protein.
fn share_of(visit: Visit, column: Int) -> Int? {
  shares: List<Int?> = [100_000, visit.fat, visit.protein]
  shares[column]
}

fn line_of(story: Story, column: Int) -> Line {
  var line = Line {}
  for i, day in test_days(story) {
    share = share_of(story.visits[i], column) else continue
    line.days.push(day)
    line.weights.push(story.visits[i].milk * share)
  }

  line
}

// What the ranking's model needs to know of one row of the report.
pub data Summary {
  name: Text,
  words: List<Text>,
  status: Text,
  counted: Int,
  test_days: List<Int>,
  lines: List<Line>,  // milk, fat and protein
}

// The rows of the two files, and the words of each row of the report that they should give.
pub data Case {
  lactations: List<Text> = [],
  tests: List<Text> = [],
  report: List<Text> = [],
  tests_left_out: Int = 0,
  summaries: List<Summary> = [],
}

pub fn Case.add_cow(edit self, name: Str, stories: [Story], first_eve: Int = 0) {
  var eve = first_eve          // the date before she calves
  var last_stray: Int? = none  // the date of a test that was left out since her last calving
  for index, story in stories.map(as_typed) {
    days = test_days(story)
    last_milked = max((days.last() else 0) + story.days_after_last_visit, 1)
    dried_off = if story.is_dry_off_recorded { date(eve + last_milked) } else { "" }
    @lactations.push("{name},{date(eve + 1)},{dried_off}")
    for i, visit in story.visits {
      numbers = [cell(visit.milk), cell(visit.fat), cell(visit.protein)]
      @tests.push("{name},{date(eve + days[i])},{numbers.join(",")}")
    }

    has_stray = story.is_tested_while_dry and story.is_dry_off_recorded and story.dry_days > 0
    follows_stray = last_stray is some(stray) and eve + 1 - stray <= 40
    last_stray = if has_stray { eve + last_milked + 1 } else { none }
    if has_stray {
      @tests.push("{name},{date(eve + last_milked + 1)},50,4,3")
      @tests_left_out += 1
    }

    last_known = if story.is_dry_off_recorded { last_milked } else { days.last() else 0 }
    counted = min(last_known, 305)
    status = status_of(story, counted, index == stories.size - 1, has_stray or follows_stray)
    star = if status.starts_with("complete") { "" } else { "*" }
    var words: List<Text> = [name, date(eve + 1), if dried_off == "" { "-" } else { dried_off }]
    words.push(if days.is_empty() { "-" } else { "{counted}" })
    words.push("{days.count(day => day <= 305)}")
    lines = [0, 1, 2].map(column => line_of(story, column))
    for line in lines {
      words.push(
        if line.days.is_empty() { "-" } else { total(line.days, line.weights, counted) + star }
      )
    }

    @report.push("{words.join(" ")} {status}")
    @summaries.push(Summary { name, words, status, counted, test_days: days, lines })
    eve += last_milked + story.dry_days
  }
}

fn cell(thousandths: Int?) -> Text {
  thousandths.map(n => "{n / 1000}.{(n % 1000).zero_pad(3)}") else ""
}

fn date(number: Int) -> Text { "{Date.from_day_number(number)}" }

fn test_days(story: Story) -> List<Int> {
  var days = List<Int>()
  for visit in story.visits { days.push((days.last() else 0) + visit.days_skipped + 1) }
  days
}

fn status_of(story: Story, counted: Int, is_latest: Bool, is_near_stray: Bool) -> Text {
  days = test_days(story)
  var marks = List<Text>()
  if not story.is_dry_off_recorded and counted < 305 {
    marks.push(if is_latest { "UNFINISHED" } else { "NO DRY-OFF DATE" })
  }

  if days.is_empty() {
    marks.push("UNTESTED")
  } else if [0, 1, 2].any(column => is_rough(line_of(story, column).days, counted)) {
    marks.push("BARELY TESTED")
  }

  if is_near_stray { marks.push("MILK WHILE DRY") }
  if [0, 1, 2].any(column => uses_unlikely_number(story, column)) { marks.push("UNLIKELY TEST") }
  if is_latest
      and not story.is_dry_off_recorded
      and days.filter(day => day < 305).max() is some(before)
      and days.filter(day => day >= 305).min() is some(after)
      and after - before - 1 >= 40 {
    marks.push("MAY HAVE CALVED")
  }

  if not marks.is_empty() { return marks.join(", ") }
  if counted < 305 { return "complete (dried off early)" }
  if is_latest and not story.is_dry_off_recorded {
    "complete (not dried off yet)"
  } else {
    "complete"
  }
}

fn is_rough(days: [Int], counted: Int) -> Bool {
  days.count(day => day <= 305) < 3 or longest_untested_run(days, counted) > 70
}

fn uses_unlikely_number(story: Story, column: Int) -> Bool {
  days = line_of(story, column).days
  shaping = days.count(day => day <= 305) + if days.has(305) { 0 } else { 1 }
  story.visits
    .filter(visit => share_of(visit, column) is not none)
    .first_items(shaping)
    .any(visit => {
      visit.milk < 1000
        or visit.milk > 100_000
        or (column > 0
          and share_of(visit, column) is some(share)
          and (share < 1000 or share > 15_000))
    })
}

fn longest_untested_run(days: [Int], counted: Int) -> Int {
  var longest = 0, run = 0
  for day in 1..=(days.first_where(day => day >= counted) else counted) {
    run = if days.has(day) { 0 } else { run + 1 }
    longest = max(longest, run)
  }

  longest
}

// The weights are in hundred-millionths of a kilogram.
fn total(days: [Int], weights: [Int], counted: Int) -> Text {
  var numerator = 0, denominator = 1
  for day in 1..=counted {
    before = days.find_last_where(each => each <= day) else 0
    after = days.find_where(each => each >= day) else (days.size - 1)
    (top, bottom) = if before == after {
      (weights[before], 1)
    } else {
      (
        weights[before] * (days[after] - day) + weights[after] * (day - days[before]),
        days[after] - days[before],
      )
    }

    numerator = numerator * bottom + top * denominator
    denominator *= bottom
    common = numerator.gcd(denominator)
    numerator /= common
    denominator /= common
  }

  tenths = (numerator + 5_000_000 * denominator) / (10_000_000 * denominator)
  "{tenths / 10}.{tenths % 10}"
}

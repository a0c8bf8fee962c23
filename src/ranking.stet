// Ranks each cow's latest lactation against the rest of the herd's.
import ./herd { Cow }
import ./lactation { Component, Lactation }
import ./marks
import ./report { kilograms }

// A cow with her latest lactation.
pub data Entry { name: Text, lactation: Lactation }

// An entry with the totals that it's ranked on, in nanograms.
pub data Score { entry: Entry, milk: Int, fat: Int, protein: Int }

pub fn Score.total(self, component: Component) -> Int {
  match component {
    :milk => @milk
    :fat => @fat
    :protein => @protein
  }
}

// The total as it's printed, in tenths of a kilogram. Cows that look level have to rank level.
fn Score.figure(self, component: Component) -> Int { kilograms(@total(component)).units }

pub data Place { rank: Int, score: Score }

pub data Ranking { ranked: List<Place>, unranked: List<Entry> }

pub fn of(cows: [Cow], component: Component) -> Ranking {
  entries = cows.map(latest_entry)
  Ranking {
    ranked: places(entries.filter_map(score_of), component),
    unranked: entries.filter(entry => not is_ranked(entry.lactation)),
  }
}

fn latest_entry(cow: Cow) -> Entry {
  Entry { name: cow.name, lactation: cow.lactations.last() else panic("each cow has a calving") }
}

fn is_ranked(lactation: Lactation) -> Bool { marks.of(lactation).is_empty() }

fn score_of(entry: Entry) -> Score? {
  if not is_ranked(entry.lactation) { return none }
  Score {
    entry,
    milk: full_total(entry.lactation, :milk),
    fat: full_total(entry.lactation, :fat),
    protein: full_total(entry.lactation, :protein),
  }
}

fn full_total(lactation: Lactation, component: Component) -> Int {
  lactation.total(component) else panic("an untested lactation has a mark")
}

// Cows with equal figures share a rank, and stay in the order that they came in.
fn places(scores: [Score], component: Component) -> List<Place> {
  in_order = scores.sorted_by(score => -score.figure(component))
  in_order.map(score => {
    ahead = in_order.partition_point(other => other.figure(component) > score.figure(component))
    Place { rank: ahead + 1, score }
  })
}

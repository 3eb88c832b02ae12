// Finds room for a major level that has no label. It may take the place of any labels. Each major
// level that loses its last one then does the same in turn, on any of its lines.

import ./board { Board }
import ./chart { Chart }
import ./ordering { cheapest_first }
import ./spots { Spot, are_on, spots_on }

// The most labels in a chain. Short ones are tried first, since they disturb the map least.
const chain_sizes = [3, 32]

// The most spots that are tried for each of those sizes. The number of arrangements grows
// exponentially, so a search with no limit could take years to find that none fits.
const most_tries = 20_000

// The spots of each level that a search has come to, in every form, kept from one search to the
// next.
pub type Choices = Map<Int, List<Spot>>

data Chain {
  added: List<Spot>,
  // The ids of the labels that those touch.
  leaving: List<Int>,
  // The major levels that would be left with no label.
  waiting: List<Int>,
}

// Returns spots that give `level` a label, and leave every other major level that has one with one,
// once the labels that they touch are gone.
pub fn find_chain(chart: Chart, board: Board, level: Int, edit choices: Choices) -> List<Spot>? {
  proved require every _, spots in choices { are_on(spots, chart) }

  claim if result is some(added) { are_on(added, chart) }
  claim every _, spots in choices { are_on(spots, chart) }

  start = Chain { added: [], leaving: [], waiting: [level] }
  for size in chain_sizes {
    var tries = most_tries
    found = complete(chart, board, start, size, edit tries, edit choices) else continue
    return found
  }

  none
}

// Adds a spot for each waiting level, up to `size` in all. Each spot that's tried uses up a try.
fn complete(
  chart: Chart,
  board: Board,
  chain: Chain,
  size: Int,
  edit tries: Int,
  edit choices: Choices,
) -> List<Spot>? {
  proved require are_on(chain.added, chart), every _, spots in choices { are_on(spots, chart) }

  claim if result is some(added) { are_on(added, chart) }
  claim every _, spots in choices { are_on(spots, chart) }

  if chain.added.size + chain.waiting.size > size { return none }
  for level in chain.waiting {
    if choices.has(level) { continue }
    spots = chart.lines_of[level].flat_map(line => spots_on(chart, line))
    choices[level] = cheapest_first(chart, board, spots)
  }

  // The level with the fewest spots is the likeliest to fail, so it goes first.
  level = chain.waiting.min_by(each => choices[each].size) else return chain.added
  for index in 0..choices[level].size {
    if tries == 0 { return none }
    tries -= 1

    spot = choices[level][index]
    if chain.added.any(other => other.box.touches(spot.box)) { continue }
    longer = extended(chart, board, chain, spot)

    // allow(may-not-terminate): each call adds a spot to the chain, which stops at `size`.
    found = complete(chart, board, longer, size, edit tries, edit choices) else continue
    return found
  }

  none
}

// The chain with a spot for one of its waiting levels.
fn extended(chart: Chart, board: Board, chain: Chain, spot: Spot) -> Chain {
  claim identical(result.added, chain.added + [spot])

  var leaving = copy chain.leaving
  var waiting = chain.waiting.filter(level => level != spot.level)
  for id in board.touching(spot.box) {
    if leaving.has(id) { continue }
    leaving.push(id)

    level = board.spot(id).level
    lost = leaving.count(each => board.spot(each).level == level)
    if chart.levels[level].is_major and lost == board.count_of_level(level) { waiting.push(level) }
  }

  Chain { added: chain.added + [spot], leaving, waiting }
}

// Which entries a brief report leaves out.
import ./impurities { Move }
import ./replay { Finding }
import ./runs { Entry }

// An earlier try stays if it changed any verdict, since a reviewer has to see every edit that did.
// `movers` has the entries that moved an impurity limit.
pub fn is_left_out(history: [Entry], index: Size, finding: Finding, movers: Set<Size>) -> Bool {
  require index < history.size
  claim result
    == (is_earlier_try(history, index)
      and finding is not :changed_verdict(_)
      and not movers.has(index))

  history.get(index + 1) is some(next)
    and is_drawn_again(history[index], next)
    and finding is not :changed_verdict(_)
    and not movers.has(index)
}

fn is_drawn_again(entry: Entry, next: Entry) -> Bool {
  entry.action is :changed(:redraw(first))
    and next.action is :changed(:redraw(second))
    and entry.author == next.author
    and (first.start, first.end) == (second.start, second.end)
}

// ## What has to be left out

// Says for each entry whether a report leaves it out.
pub spec fn omissions(
  history: [Entry],
  findings: [Finding],
  moves: [Move],
  is_brief: Bool,
) -> [Bool] {
  range_list(0, findings.size).map(i => {
    is_brief
      and is_earlier_try(history, i)
      and findings[i] is not :changed_verdict(_)
      and not moves.any(move => move.entry == i)
  })
}

// It's a baseline, and the very next entry is one by the same author with the same start and end.
spec fn is_earlier_try(history: [Entry], i: Int) -> Bool {
  0 <= i < history.size - 1
    and history[i].action is :changed(:redraw(line))
    and history[i + 1].action is :changed(:redraw(again))
    and history[i + 1].author == history[i].author
    and again.start == line.start
    and again.end == line.end
}

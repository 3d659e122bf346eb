// Which entries a brief report leaves out.
import ./replay { Finding }
import ./runs { Entry }

// An earlier try stays if it changed the verdict, since a reviewer has to see every edit that did.
pub fn is_left_out(history: [Entry], index: Size, finding: Finding) -> Bool {
  require index < history.size

  history.get(index + 1) is some(next)
    and is_drawn_again(history[index], next)
    and finding is not :changed_verdict(_)
}

fn is_drawn_again(entry: Entry, next: Entry) -> Bool {
  entry.action is :changed(:redraw(first))
    and next.action is :changed(:redraw(second))
    and entry.author == next.author
    and (first.start, first.end) == (second.start, second.end)
}

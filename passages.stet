// Lists the places where a fitted part is still awkward.

import ./grips { Grip }
import ./reach { Hands }
import ./score { Passage, Player, Trouble }
import ./search { Step }
import ./shape { harm_between, harm_within }

// Returns the awkward passages in order of time, when `chosen[i]` is played at `steps[i]`.
pub fn awkward_passages(steps: [Step], chosen: [Grip], player: Player) -> List<Passage> {
  require chosen.size == steps.size

  var found = List<Passage>(), hands = Hands {}
  for at, grip in chosen {
    now = grip.low.start
    if harm_within(grip) > 0 {
      found.push(Passage { trouble: :changed_shape, first: now, last: now })
    }

    if at > 0
        and steps[at - 1].phrase == steps[at].phrase
        and harm_between(chosen[at - 1], grip) > 0 {
      found.push(Passage { trouble: :changed_shape, first: chosen[at - 1].low.start, last: now })
    }

    add_reaches(edit found, hands, grip, player)
    hands = hands.after(grip)
  }

  joined(found)
}

fn add_reaches(edit found: List<Passage>, hands: Hands, grip: Grip, player: Player) {
  last = grip.low.start
  for strike in [grip.low, grip.high] {
    if hands.last(strike.hand) is some(from) and hands.lateness_for(strike, player) > 0 {
      found.push(Passage { trouble: :fast_reach, first: from.time, last })
    }
  }

  after = hands.after(grip)
  left = after.left else return
  right = after.right else return
  first = min(left.time, right.time)
  if after.crossing(player) > 0 { found.push(Passage { trouble: :crossed_hands, first, last }) }
  if after.stretch(player) > 0 { found.push(Passage { trouble: :wide_stretch, first, last }) }
}

// Joins the passages that have the same trouble and share a note.
fn joined(found: [Passage]) -> List<Passage> {
  var passages = List<Passage>()
  for trouble in Trouble.all {
    for next in found.filter(each => each.trouble == trouble).sorted_by(each => each.first) {
      if edit passages.last() is some(open)
          and open.trouble == trouble
          and next.first <= open.last {
        open.last = max(open.last, next.last)
      } else {
        passages.push(next)
      }
    }
  }

  passages.sorted_by(each => each.first)
}

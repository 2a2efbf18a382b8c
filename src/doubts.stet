// Finds the returns that are in doubt, and so keep their blocks from being compared.
//
// The input can't say which boundaries an agency used. So a return that counts a village on some of
// its days may hold the village's births for its other days too, if those are either:
// - unreported: the village is then in another area, whose return is absent or blank
// - unlisted: the village is then missing from this source's table, and is in the other's
import ./counts { Area, Return, Side }
import ./coverage { Cover, Coverage }
import ./gaps { Gap }
import ./histories { History }
import ./inputs { Inputs }
import ./patches { Patch }
import ./periods { Day, Entry, Period, has_day }
import ./terms { has_total, is_in_doubt, is_partly_unlisted, is_partly_unreported, may_hold_others }

// Each gap comes with the position of the return that it puts in doubt.
pub fn find(inputs: Inputs, coverage: Coverage) -> List<(Size, Gap)> {
  proved require coverage.returns == inputs.returns
  claim every at, filed in inputs.returns {
    is_in_doubt(filed, inputs.returns, inputs.patches) == any found in result { found.0 == at }
  }

  var gaps = List<(Size, Gap)>()
  for i, patch in inputs.patches {
    invariant every at, filed in inputs.returns {
      is_in_doubt(filed, inputs.returns, inputs.patches[..i]) == any found in gaps { found.0 == at }
    }

    gaps.append(doubts_from(patch, i, :registry, inputs.returns, coverage))
    gaps.append(doubts_from(patch, i, :health, inputs.returns, coverage))
  }

  gaps
}

// The doubts that one patch raises in one source. `position` is the patch's.
fn doubts_from(
  patch: Patch,
  position: Size,
  side: Side,
  all: [Return],
  coverage: Coverage,
) -> List<(Size, Gap)> {
  proved require coverage.returns == all
  claim every at, filed in all {
    may_hold_others(filed, all, patch.history(side), patch.history(side.other()))
      == any found in result { found.0 == at }
  }

  own = patch.history(side)
  spec other = patch.history(side.other())
  var gaps = List<(Size, Gap)>()

  // If a return counts a village on one of its days and not on another, a stay begins or ends in
  // between.
  moved = coverage.returns_at_moves(own).keys()
  for i, at in moved {
    invariant every k, filed in all {
      (moved[..i].has(k)
          and (is_partly_unreported(filed, all, own) or is_partly_unlisted(filed, own, other)))
        == any found in gaps { found.0 == k }
    }

    unreported = unreported_gaps(all[at], own, all, coverage)
    unlisted = unlisted_gaps(all[at], patch, position, side)
    found = (unreported + unlisted).map(gap => (at, gap))
    gaps.append(found)
  }

  gaps
}

// The days of a return on which a village is in another area, which has no total for them.
fn unreported_gaps(
  filed: Return,
  history: History,
  all: [Return],
  coverage: Coverage,
) -> List<Gap> {
  proved require coverage.returns == all
  claim (result.size > 0) == is_partly_unreported(filed, all, history)

  var gaps = List<Gap>()
  covers = coverage.covers(history, filed.period)
  for i, cover in covers {
    invariant (gaps.size > 0) == any k in 0..i {
      area_without_total(covers[k].value, all) is some(other) and other != filed.area
    }

    if area_without_total(cover.value, all) is some(other) and other != filed.area {
      gaps.push(Gap { cause: :may_hold(filed.area, other), period: cover.period })
    }
  }

  proof covers_show_totals(covers, all, history, filed.period)
  gaps
}

// The area that a village is in, if its return is absent or blank.
fn area_without_total(cover: Cover, all: [Return]) -> Area? {
  match cover {
    :counted(at) => if all[at].births is none { all[at].area } else { none }
    :no_return(area) => area
    :no_area => none
  }
}

// The days of a return on which only the other source's table lists a patch. They have the same
// cause as any unlisted days, so that a block gives them all one line. `position` is the patch's.
fn unlisted_gaps(filed: Return, patch: Patch, position: Size, side: Side) -> List<Gap> {
  claim (result.size > 0)
    == is_partly_unlisted(filed, patch.history(side), patch.history(side.other()))

  unlisted_days(filed, patch.history(side), patch.history(side.other()))
    .map(period => Gap { cause: :no_area(side, position), period })
}

fn unlisted_days(filed: Return, own: History, other: History) -> List<Period> {
  claim every day: Day {
    has_day(result, day)
      == (filed.period.includes(day) and other.is_set(day) and not own.is_set(day))
  }

  var days = List<Period>()
  holes = own.holes(filed.period)
  for i, hole in holes {
    invariant every day: Day {
      has_day(days, day) == (has_day(holes[..i], day) and other.is_set(day))
    }

    days.append(other.runs(hole))
  }

  days
}

proof fn covers_show_totals(
  covers: [Entry<Cover>],
  all: [Return],
  history: History,
  period: Period,
) {
  require coverage.are_right(covers, all, history, period) and all.size <= 1 << 48
  claim every cover in covers {
    every day: Day {
      if cover.period.includes(day) {
        every area: Area {
          (area_without_total(cover.value, all) == area)
            == (history.holds(area, day) and not has_total(all, area, day))
        }
      }
    }
  }
}

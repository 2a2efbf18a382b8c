// A gap is something that's missing from the input, and keeps a block or a place from being
// compared. This has its causes and their wording, and other modules find them.
import ./counts { Area, Side }
import ./patches { Patch }
import ./periods { Period }
import ./wording { Detail }

pub type Cause =
  | left_blank(Area)  // The area's row has no total.
  | no_return(Area)   // The area has no row.
  // One source's table leaves out villages that the other lists. This is also a doubt, if a return
  // of that source counts them on its other days.
  | no_area(side: Side, patch: Size)
  | no_villages(Area)  // The area has a row, and its table doesn't say what that covers.
  // The other kind of doubt: the area's return may hold births of another area, whose return is
  // absent or blank.
  | may_hold(area: Area, other: Area)

// Whether this may hide births from a source's returns for a place. A return with no villages could
// be for anywhere, so nothing says what either source should have counted.
pub fn Cause.concerns(self, side: Side) -> Bool {
  match self {
    :left_blank(area) | :no_return(area) | :may_hold(area, _) => area.side == side
    :no_area(lacking, _) => lacking == side
    :no_villages(_) => true
  }
}

pub data Gap { cause: Cause, period: Period }

// Returns one gap for each cause and run of days, in order of their first days.
pub fn merged(gaps: [Gap]) -> List<Gap> {
  var runs = List<Gap>()
  for cause, group in gaps.group_by(gap => gap.cause) {
    for period in periods.merged(group.map(gap => gap.period)) { runs.push(Gap { cause, period }) }
  }

  runs.sorted_by(gap => gap.period.first)
}

pub fn Gap.words(self, patches: [Patch], detail: Detail = :brief) -> Text {
  when = @period.words()
  match @cause {
    :left_blank(area) => "{area.words()} has a blank return for {when}"
    :no_return(area) => "{area.words()} has no return for {when}"
    :no_area(side, patch) =>
      "no {side.area_noun} lists {wording.listed(patches[patch].villages, detail)} for {when}"
    :no_villages(area) => "{area.words()} has a return but no villages for {when}"
    :may_hold(area, other) =>
      "{area.words()} may hold births of {other.name}, whose return is missing for {when}"
  }
}

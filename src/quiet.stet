// Decides what a quiet replay tells, by cutting down the narrator's reports.
import ./house { Room }
import ./minutes { four_o_clock }
import ./narrator { Changes, DeedReport, Report }
import ./turns { Sight }

pub data QuietMinute {
  report: Report,
  has_moved_untold: Bool,  // the caterer came to this room in minutes that were skipped
}

// The minutes that a quiet replay tells, if it began in `start`.
pub fn quiet_account(reports: [Report], start: Room) -> List<QuietMinute> {
  // It has each abridged report, in order.
  spec kept = reports.filter_map(report => abridged(report))
  claim result.size == kept.size and every at, told in result { identical(told.report, kept[at]) }

  // The room never changes between two of them unless the second says so, one way or the other.
  claim every at, told in result {
    last_room = if at == 0 { start } else { result[at - 1].report.spot.room }
    told.has_moved_untold == (told.report.spot.room != last_room and not told.report.has_entered)
  }

  var account = List<QuietMinute>(), room = start
  for report in take reports.filter_map(report => abridged(report)) {
    has_moved_untold = report.spot.room != room and not report.has_entered
    room = report.spot.room
    account.push(QuietMinute { report, has_moved_untold })
  }

  account
}

// Leaves out what the player has read before, unless it differs from last time or is what becomes
// of the tower. A new spot loses nothing, since a later loop may recall it. Returns none if that
// leaves nothing to tell.
fn abridged(report: Report) -> Report? {
  // No difference is lost, and nothing that's seen, done or learned for the first time.
  claim if result is some(kept) {
    identical(kept, Report { ..report, deed: kept.deed, appeared: kept.appeared })
  }

  claim if report.deed is some(told)
      and (report.is_new_spot or told.is_new or told.last_time is not none) {
    result?.deed == told
  } else {
    result?.deed is none
  }

  claim if result is some(kept) {
    every sight: Sight {
      kept.appeared.has(sight)
        == (report.appeared.has(sight)
          and (report.is_new_spot
            or report.spot.minute == 60
            or report.new.has(sight)
            or report.changes.gained.has(sight)))
    }
  }

  // A minute is skipped just when it's before four, and all of it is familiar and unchanged. A new
  // spot is skipped only if nothing happened there.
  claim (result is none)
    == (report.spot.minute < 60
      and report.changes == Changes {}
      and report.new.is_empty()
      and report.learned.is_empty()
      and not report.is_new_room
      and (not report.is_new_spot
        or (not report.has_entered and report.deed is none and report.appeared.is_empty()))
      and (report.deed is none
        or (report.deed is some(told) and not told.is_new and told.last_time is none)))

  if report.is_new_spot
      and (report.has_entered or report.deed is not none or not report.appeared.is_empty()) {
    return report
  }

  is_finale = report.spot.minute == four_o_clock
  deed = if report.deed is some(told) and is_new_or_different(told) { report.deed } else { none }
  is_familiar = not report.is_new_room and report.new.is_empty() and report.learned.is_empty()
  if not is_finale and is_familiar and report.changes.is_empty() and deed is none { return none }

  appeared = report.appeared.filter(
    sight => is_finale or report.new.has(sight) or report.changes.gained.has(sight)
  )
  Report { ..report, deed, appeared }
}

fn is_new_or_different(deed: DeedReport) -> Bool { deed.is_new or deed.last_time is not none }

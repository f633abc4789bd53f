// The reasons that a request has to be corrected before it can be booked.
import ./dates { DateFault }
import ./hours { Span }
import ./opening { DayHours }

pub type Problem =
  | stray(Text)
  | no_department
  | no_date
  | no_hours
  | two_hours
  | two_repeats
  | scattered_weekdays
  | mixed_calendars
  | not_said_to_repeat
  | only_a_start
  | date(DateFault)
  | senseless_hours
  | closed(readings: List<Span>, days: List<DayHours>)
  | after_term
  | after_kept_end
  | no_days
  | too_long

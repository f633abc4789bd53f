// The two ways of counting hours, and all that a written time could mean in each.
import json { Json }

// The international count starts at midnight and noon, and the local one at about dawn and dusk.
pub type Counting = local | international
pub Counting is Json

// Minutes since midnight.
pub type Minute = Int where 0 <= it <= 24 * 60

pub data Span { from: Minute, to: Minute } where from < to
pub Span is Json

pub fn Span.length(self) -> Int { @to - @from }

pub fn Span.is_within(self, other: Span) -> Bool { other.from <= @from and @to <= other.to }

pub fn Span.overlaps(self, other: Span) -> Bool { @from < other.to and other.from < @to }

// Returns the hour that a twelve-hour clock shows.
pub fn Counting.hour_at(self, minute: Minute) -> Int {
  claim 1 <= result <= 12
  claim if self == :international { result % 12 == minute / 60 % 12 }
  claim if self == :local { (result + 6) % 12 == minute / 60 % 12 }

  match self {
    :international => (minute / 60 + 11) % 12 + 1
    :local => (minute / 60 + 5) % 12 + 1
  }
}

pub type Half = am | pm

// These go from earlier to later. Daytime takes in the afternoon, so it doesn't come before it.
pub type DayPart = morning | afternoon | daytime | evening | night

// People disagree about where one part of the day ends, so these are generous.
spec fn DayPart.includes(self, minute: Int) -> Bool {
  match self {
    :morning => minute < 12 * 60
    :afternoon => 12 * 60 <= minute < 18 * 60
    :daytime => 6 * 60 <= minute < 18 * 60
    :evening => minute >= 16 * 60
    :night => not 6 * 60 <= minute < 18 * 60
  }
}

spec fn DayPart.has_a_minute_of(self, span: Span) -> Bool {
  any minute in span.from..span.to { @includes(minute) }
}

pub fn DayPart.touches(self, span: Span) -> Bool {
  claim result == @has_a_minute_of(span)

  spec witnesses = [span.from, span.to - 1, 6 * 60, 12 * 60]
  prove every minute in witnesses {
    if span.from <= minute < span.to and @includes(minute) { @has_a_minute_of(span) }
  }

  match self {
    :morning => span.from < 12 * 60
    :afternoon => span.from < 18 * 60 and span.to > 12 * 60
    :daytime => span.from < 18 * 60 and span.to > 6 * 60
    :evening => span.to > 16 * 60
    :night => span.from < 6 * 60 or span.to > 18 * 60
  }
}

pub type WrittenHour = Int where 0 <= it <= 24
pub type WrittenMinute = Int where 0 <= it <= 59
pub data WrittenTime { hour: WrittenHour, minute: WrittenMinute = 0, half: Half? = none }

fn WrittenTime.is_on_a_dial(self) -> Bool { 1 <= @hour <= 12 }

fn WrittenTime.names_its_half(self) -> Bool { @half is not none or not @is_on_a_dial() }

fn WrittenTime.can_mean(self, minute: Minute, counting: Counting) -> Bool {
  hour = minute / 60 % 24
  if minute % 60 != @minute { return false }
  if @half is some(half) and (half == :am) != (hour < 12) { return false }
  if @is_on_a_dial() { return counting.hour_at(minute) == @hour }
  counting == :international and hour == @hour % 24
}

fn WrittenTime.meanings(self, counting: Counting) -> List<Minute> {
  claim every minute: Minute { result.has(minute) == @can_mean(minute, counting) }

  var found = List<Minute>()
  for hour in 0..=24 {
    minute = Minute.of(hour * 60 + @minute) else continue
    if @can_mean(minute, counting) { found.push(minute) }
  }

  found
}

// The hours as a request gives them. It has a `counting` only if it says so, as in "local time".
pub data WrittenHours {
  from: WrittenTime,
  to: WrittenTime,
  parts: List<DayPart> = [],
  counting: Counting? = none,
}

// Of two parts of the day, the earlier counts.
pub fn WrittenHours.is_too_early(self, span: Span) -> Bool {
  match @parts.min_by(part => Int(part)) {
    some(:afternoon) => span.from < 12 * 60
    some(:evening) => span.from < 16 * 60
    else => false
  }
}

pub fn WrittenHours.says(self, half: Half) -> Bool {
  part: DayPart = if half == :am { :morning } else { :afternoon }
  @from.half == half or @to.half == half or @parts.has(part)
}

// "8-9 pm" is one hour and not thirteen, but "8 am - 9 pm" means what it says.
fn WrittenHours.allows(self, span: Span, counting: Counting) -> Bool {
  can_be_long = @from.names_its_half() and @to.names_its_half()
  (@counting is none or @counting == counting)
    and (can_be_long or span.to - span.from < 12 * 60)
    and @parts.all(part => part.touches(span))
}

pub spec fn WrittenHours.can_mean(self, span: Span, counting: Counting) -> Bool {
  @from.can_mean(span.from, counting)
    and @to.can_mean(span.to, counting)
    and @allows(span, counting)
}

pub fn WrittenHours.meanings(self, counting: Counting) -> List<Span> {
  claim every span: Span { result.has(span) == @can_mean(span, counting) }

  spans(@from.meanings(counting), @to.meanings(counting)).filter(span => @allows(span, counting))
}

// Whichever count someone writes bare hours in, the hours that they meant are among the readings.
pub proof fn what_was_meant_is_a_reading(written: WrittenHours, meant: Span, counting: Counting) {
  require written.parts.is_empty() and written.counting is none
  require written.from.half is none and written.to.half is none
  require written.from.hour == counting.hour_at(meant.from)
    and written.from.minute == meant.from % 60
  require written.to.hour == counting.hour_at(meant.to) and written.to.minute == meant.to % 60
  require meant.to - meant.from < 12 * 60
  claim written.can_mean(meant, counting)
}

// Naming parts of the day rules out the readings that miss any of them, and no others.
pub proof fn a_part_of_the_day_rules_out_what_misses_it(
  written: WrittenHours,
  bare: WrittenHours,
  span: Span,
  counting: Counting,
) {
  require bare.parts.is_empty() and bare.counting == written.counting
  require bare.from == written.from and bare.to == written.to
  claim written.can_mean(span, counting)
    == (bare.can_mean(span, counting)
      and every part in written.parts { part.has_a_minute_of(span) })
}

// The other claims take `can_mean` on trust. This one says that a reading never changes a figure,
// except for the local count's six hours, and never goes against "am", "pm" or a count that's
// named.
pub proof fn a_reading_keeps_what_was_written(
  written: WrittenHours,
  span: Span,
  counting: Counting,
) {
  require written.can_mean(span, counting)
  claim written.counting is none or written.counting == counting
  claim written.from.agrees_with(span.from, counting) and written.to.agrees_with(span.to, counting)
}

spec fn WrittenTime.agrees_with(self, minute: Minute, counting: Counting) -> Bool {
  shift = if counting == :local { 6 * 60 } else { 0 }
  figures = @hour * 60 + @minute
  since_midnight = minute % (24 * 60)
  (figures + shift) % (12 * 60) == minute % (12 * 60)
    and (1 <= @hour <= 12 or figures % (24 * 60) == since_midnight)
    and (@half is none or (@half == :am) == (since_midnight < 12 * 60))
}

fn spans(starts: [Minute], ends: [Minute]) -> List<Span> {
  claim every span: Span {
    result.has(span) == (starts.has(span.from) and ends.has(span.to))
  }

  var found = List<Span>()
  for from in starts {
    for to in ends {
      if from < to { found.push(Span { from, to }) }
    }
  }

  found
}

// When the page may pick a reading by itself, and when the attendant has to. Dates and hours are
// both decided here. A `System` is a calendar or a way of counting hours.

// For hours, `fits` says that the room is open.
pub data Reading<System, Meaning> { system: System, meaning: Meaning, fits: Bool }

pub type Reason = only_reading | convention | only_fit | answer

// A decision can't ask without a `Doubt`, which says why.
pub type Decision<System, Meaning, Doubt> =
  | settled(Reading<System, Meaning>, Reason)
  | ask(List<Reading<System, Meaning>>, Doubt)
  | nothing_fits

// Why `decide` asks. An answer is stale once it's no longer among the readings that fit.
pub type Impasse<Meaning> = stale_answer(Meaning) | nothing_picks_one

// The meaning that's settled, or those that the attendant is offered.
pub fn still_open<System: Equal + Copy + Owned, Meaning: Equal + Copy + Owned, Doubt>(
  decision: Decision<System, Meaning, Doubt>,
) -> List<Meaning> {
  match decision {
    :settled(reading, _) => [reading.meaning]
    :ask(options, _) => options.map(it => it.meaning)
    :nothing_fits => []
  }
}

// `convention` is the department's, and `answer` is what the attendant has already chosen.
pub fn decide<System: Equal + Copy + Owned, Meaning: Equal + Copy + Owned>(
  readings: [Reading<System, Meaning>],
  convention: System?,
  answer: Meaning?,
) -> Decision<System, Meaning, Impasse<Meaning>> {
  spec fitting = readings.filter(it => it.fits)

  // With no convention and two readings that fit, the attendant must choose, and is offered all.
  claim if convention is none and answer is none and fitting.size >= 2 {
    result == :ask(fitting, :nothing_picks_one)
  }

  claim if convention is none and answer is none and fitting.size == 1 { result is :settled(_, _) }
  claim if answer is none and convention is some(system) {
    if fitting.count(it => it.system == system) == 1 { result is :settled(_, _) }
  }

  claim (result is :nothing_fits) == fitting.is_empty()
  claim if result is :ask(options, _) { options == fitting }
  claim if fitting.any(it => answer == it.meaning) { result is :settled(_, :answer) }

  // Nobody is sent to a locked room, and nothing is moved behind the attendant's back.
  claim if result is :settled(reading, _) { reading.fits and readings.has(reading) }
  claim if result is :settled(reading, _) and answer is some(chosen) { reading.meaning == chosen }
  claim if result is :settled(reading, _) and answer is none and convention is some(system) {
    reading.system == system or readings.size == 1
  }

  fits = readings.filter(it => it.fits)
  if fits.is_empty() { return :nothing_fits }

  if answer is some(chosen) {
    reading =
      fits.first_where(it => it.meaning == chosen) else return :ask(fits, :stale_answer(chosen))
    return :settled(reading, :answer)
  }

  if readings.size == 1 { return :settled(fits[0], :only_reading) }

  if convention is some(system) {
    usual = fits.filter(it => it.system == system)
    return if usual.size == 1 {
      :settled(usual[0], :convention)
    } else {
      :ask(fits, :nothing_picks_one)
    }
  }

  if fits.size == 1 { :settled(fits[0], :only_fit) } else { :ask(fits, :nothing_picks_one) }
}

// When the page may pick a reading by itself, and when the attendant has to. Dates and hours are
// both decided here. A `System` is a calendar or a way of counting hours.

// For hours, `fits` says that the room is open.
pub data Reading<System, Meaning> { system: System, meaning: Meaning, fits: Bool }

pub type Reason = only_reading | convention | only_fit | answer

pub type Decision<System, Meaning> =
  | settled(Reading<System, Meaning>, Reason)
  | ask(List<Reading<System, Meaning>>)
  | nothing_fits

// The meaning that's settled, or those that the attendant is offered.
pub fn still_open<System: Equal + Copy + Owned, Meaning: Equal + Copy + Owned>(
  decision: Decision<System, Meaning>,
) -> List<Meaning> {
  match decision {
    :settled(reading, _) => [reading.meaning]
    :ask(options) => options.map(it => it.meaning)
    :nothing_fits => []
  }
}

// `convention` is the department's, and `answer` is what the attendant has already chosen.
pub fn decide<System: Equal + Copy + Owned, Meaning: Equal + Copy + Owned>(
  readings: [Reading<System, Meaning>],
  convention: System?,
  answer: Meaning?,
) -> Decision<System, Meaning> {
  spec fitting = readings.filter(it => it.fits)

  // With no convention and two readings that fit, the attendant must choose, and is offered all.
  claim if convention is none and answer is none and fitting.size >= 2 { result == :ask(fitting) }
  claim if convention is none and answer is none and fitting.size == 1 { result is :settled(_, _) }
  claim if answer is none and convention is some(system) {
    if fitting.count(it => it.system == system) == 1 { result is :settled(_, _) }
  }

  claim (result is :nothing_fits) == fitting.is_empty()
  claim if result is :ask(options) { options == fitting }
  claim if fitting.any(it => answer == it.meaning) { result is :settled(_, :answer) }

  // Nobody is sent to a locked room, and nothing is moved behind the attendant's back.
  claim if result is :settled(reading, _) { reading.fits and readings.has(reading) }
  claim if result is :settled(reading, _) and answer is some(chosen) { reading.meaning == chosen }
  claim if result is :settled(reading, _) and answer is none and convention is some(system) {
    reading.system == system or readings.size == 1
  }

  fits = readings.filter(it => it.fits)
  if fits.is_empty() { return :nothing_fits }

  if answer is some(chosen) {
    reading = fits.first_where(it => it.meaning == chosen) else return :ask(fits)
    return :settled(reading, :answer)
  }

  if readings.size == 1 { return :settled(fits[0], :only_reading) }

  if convention is some(system) {
    usual = fits.filter(it => it.system == system)
    return if usual.size == 1 { :settled(usual[0], :convention) } else { :ask(fits) }
  }

  if fits.size == 1 { :settled(fits[0], :only_fit) } else { :ask(fits) }
}

// Has the attendant confirm a reading that the page would have picked by itself.
pub fn doubted<System: Equal + Copy + Owned, Meaning: Equal + Copy + Owned>(
  decision: Decision<System, Meaning>,
) -> Decision<System, Meaning> {
  if decision is :settled(reading, reason) and reason != :answer {
    :ask([reading])
  } else {
    decision
  }
}

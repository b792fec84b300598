// What the race sounds like, as notes that slide from one pitch to another.
import ../rules/event { Event }
import ../rules/race { Race }
import ../rules/side { Side }
import ../rules/spring

pub data Note {
  from: F64,
  to: F64,
  seconds: F64,
  volume: F64 = 0.16,
  delay: F64 = 0.0,
  is_raspy: Bool = false,
}

pub fn for_event(event: Event) -> List<Note> {
  match event {
    :sat(_) => [Note { from: 330.0, to: 90.0, seconds: 0.16, volume: 0.25 }]
    :standoff(_) => []
    :corked(_, _) => [
      Note { from: 160.0, to: 1100.0, seconds: 0.08, volume: 0.4 },
      Note { from: 500.0, to: 1700.0, seconds: 0.9, delay: 0.08 },
      Note { from: 1500.0, to: 400.0, seconds: 0.9, delay: 1.05, volume: 0.1 },
    ]
    :snapped(_, _) => [
      Note { from: 1300.0, to: 50.0, seconds: 0.14, is_raspy: true },
      Note { from: 900.0, to: 200.0, seconds: 0.6, delay: 0.1 },
    ]
    :clobbered(_, _) => [
      Note { from: 620.0, to: 540.0, seconds: 0.18, volume: 0.3 },
      Note { from: 180.0, to: 60.0, seconds: 0.25, is_raspy: true },
    ]
    :rock_landed(_, at) => [
      Note { from: 110.0 + at.x.floor_mod(90.0), to: 45.0, seconds: 0.12, volume: 0.1 },
    ]
    :won(_) => fanfare([392.0, 523.3, 659.3, 784.0, 659.3, 1046.5])
  }
}

// This follows the last race's own fanfare.
pub fn for_champion() -> List<Note> {
  fanfare([523.3, 523.3, 659.3, 784.0, 587.3, 587.3, 698.5, 880.0, 784.0, 987.8, 1174.7, 1568.0])
}

fn fanfare(tune: [F64]) -> List<Note> {
  List.filled_by(tune.size, i => Note {
    from: tune[i],
    to: tune[i],
    seconds: 0.4,
    delay: 0.13 * F64(i),
  })
}

pub fn for_count(count: Int) -> Note {
  pitch = if count == 0 { 784.0 } else { 392.0 }
  Note { from: pitch, to: pitch, seconds: 0.25 }
}

// Played several times a second, these are the kettle's whistle of rising pressure, the bubbling of
// a blast, and the creak of a chimney that's about to go.
pub fn warnings(race: Race) -> List<Note> {
  var notes = List<Note>()
  if race.spring.seats is :both(_) {
    pitch = 180.0 + 900.0 * race.spring.fullness()
    notes.push(Note { from: pitch, to: pitch + 90.0, seconds: 0.2, volume: 0.1 })
  }

  for side in Side.all {
    chimney = race.climbers.of(side).chimney
    if spring.is_blast(race.spring.flow.of(side)) {
      pitch = 200.0 + chimney.top().at.y.abs() + 60.0 * (37.0 * race.time).sin()
      notes.push(Note { from: pitch, to: 1.8 * pitch, seconds: 0.08, volume: 0.06 })
    }

    if chimney.rings.any(ring => chimney.strain(ring) > 0.65) {
      notes.push(Note { from: 60.0, to: 95.0, seconds: 0.1, volume: 0.06, is_raspy: true })
    }
  }

  notes
}

// The railway itself. A station is known by its position, and the mainline junction is station 0.
import json { Json }

pub type Name = Text where not it.is_blank(), "Give it a name."
pub type RunMinutes = Int where 1 <= it <= 240, "Give from 1 to 240 minutes."
pub type Minutes = Int where 0 <= it <= 240, "Give from 0 to 240 minutes."

pub data Station is Json {
  name: Name,
  // This is the running time from the station before, and is the same in both directions.
  run: RunMinutes = 5,
  stop: Minutes = 1,
  can_pass: Bool = false,
}

pub data Line is Json { name: Name, stations: List<Station>, turnaround: Minutes }
  where stations.size >= 2

pub fn Line.last(self) -> Size { @stations.size - 1 }

pub fn Line.name_of(self, station: Size) -> Text { @stations[station].name }

// If this is false, a station's or a section's position may mean another place on the other line.
pub fn Line.has_layout_of(self, other: Line) -> Bool {
  @stations.map(it => (it.name, it.can_pass)) == other.stations.map(it => (it.name, it.can_pass))
}

// A single-track section runs from one passing station to the next, and is known by the station at
// its junction end. This returns the section that holds the track just beyond a station. If trains
// can't pass at that station, the section holds its platform too.
pub fn Line.section_at(self, station: Size) -> Size {
  require station < @stations.size
  claim result <= station and (result == 0 or @stations[result].can_pass)
  claim every between in result + 1..=station { not @stations[between].can_pass }

  for earlier in reverse 0..=station {
    if @stations[earlier].can_pass { return earlier }
  }

  0
}

pub fn Line.section_end(self, section: Size) -> Size {
  claim result == @last() or (section < result < @last() and @stations[result].can_pass)
  claim every between in section + 1..result { not @stations[between].can_pass }

  for later in section + 1..@stations.size {
    if @stations[later].can_pass { return later }
  }

  @last()
}

// One way to run the trains through a depot.
import ./depot { TrackId }

// A train is on its track from the time that it arrives until the time that it departs. Times only
// say which move comes first. With no track, the train runs straight through on the main line.
pub data Visit { track: TrackId?, arrives: Int, departs: Int }

// A visit for each train, in the order of their arrival.
pub type Timetable = List<Visit>

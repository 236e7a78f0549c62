// Why a request was refused. The client gets `ERR` and the case's name.
pub type Refusal =
  | unknown_command
  | bad_arguments
  | unknown_station
  | unknown_stretch
  | unknown_carrier
  | unknown_journey      // It never began, or it ended too long ago.
  | same_station         // A carrier can't be sent to where it already is.
  | station_closed       // The station is closed, and nothing open stands in for it.
  | no_empties           // The station has no empty to load.
  | carrier_unavailable  // That carrier isn't an empty on this station's rack.
  | carrier_moving       // A carrier in a tube can be removed only once it's missing.
  | already_launched
  | already_ended
  | too_late       // The carrier's leg ends in a bin, so it can't be redirected.
  | zone_blocked   // Its new route would enter a blocked zone that its old one didn't.
  | no_room        // A place on its new route can't be had.
  | bin_too_small  // A reserve would leave no place for anything but stat loads.
  | too_many_carriers

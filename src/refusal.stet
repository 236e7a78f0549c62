// Why a request was refused. The client gets `ERR` and the case's name.
pub type Refusal =
  | unknown_command
  | bad_arguments
  | unknown_station
  | unknown_stretch
  | unknown_carrier
  | unknown_journey
  | same_station
  | no_empties
  | carrier_unavailable
  | carrier_moving
  | already_launched
  | already_ended
  | too_many_carriers

// Why a request was refused. The client gets `ERR` and the case's name.
pub type Refusal = unknown_command | bad_arguments | unknown_station | too_many_carriers

// Why a request was rejected. The client gets "ERR" and the case's name.
pub type Rejection =
  | unknown_command
  | bad_arguments  // There are too many or too few.
  | bad_observation
  | bad_delay
  | bad_uncertainty
  | bad_scale
  | unknown_observation  // Nothing is stored under that number.
  | unknown_antenna      // The array has no antenna of that name.
  | same_antenna         // An antenna can't be measured against itself.
  | agents_only
  | operators_only
  | busy  // The fit couldn't be started in time.
  | full  // The store has no room for another pair or observation.

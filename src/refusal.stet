// Why a request was refused. The caller gets "ERR" and the case's name.
pub type Refusal =
  | unknown_command
  | bad_arguments  // There are too many or too few, or one is malformed or out of range.
  | unknown_element
  | not_100_percent     // A material's elements don't add up to the whole.
  | name_taken          // A material in stock already has that name.
  | stock_full          // The stock has as many materials as it can list.
  | pressure_is_higher  // Argon can't lower the chamber's pressure.
  | door_open           // The lock can't be pumped with a door open.
  | other_door_open
  | lock_not_pumped  // The inner door would let air into the chamber.
  | door_closed      // Loading and unloading need the outer door open, and dropping the inner one.
  | unknown_material
  | not_enough  // There's less of that material on the shelf.
  | overfill    // The crucible couldn't hold that, with all that's in it and in the lock.
  | lock_empty
  | crucible_empty
  | not_molten       // Some of what's in the crucible is solid.
  | too_little_melt  // A sample would take all of it.
  | lab_full         // The lab has had as many samples as it takes in one heat.
  | unknown_sample
  | result_pending
  | too_cold  // The melt is too close to freezing to pour.
  | no_target
  | no_result     // No sample backs the estimate yet.
  | stale_result  // That sample is too old, or too much has been dropped since.
  | no_estimate   // By the furnace's reckoning, nothing is left of the melt.
  | outside_limits
  | already_poured
  | already_charged  // A first charge is only for a heat in which nothing has been dropped.
  | busy             // The server is overloaded or stopping.
